{
  "versions": ["1.0", "1.1", "2.0", "2.1", "3.0"],
  "root": {
    "type": "object",
    "fields": {
      "width": {
        "type": "integer",
        "limits": [{"min": 1}, {"in": "..1.1", "max": 4096, "feature": "large canvases"}]
      },
      "gamma": {
        "type": "number",
        "feature": "adjustable gamma",
        "in": "2.0..",
        "fixed_by_version": {"1.0": 1.8, "1.1": 2.2},
        "default_by_version": {"2.0..2.1": 2.2, "3.0": 2.4}
      },
      "compression": {
        "type": "choice",
        "choices": ["none", {"value": "lzw", "in": "1.1, 2.1", "feature": "LZW compression"}],
        "default": "none"
      },
      "shapes": {"type": "list", "items": {"type": "shape"}, "default": []}
    },
    "combinations": [
      {
        "feature": "compressed transparency",
        "in": "2.1..",
        "when": {"compression": {"is_not": "none"}, "shapes/*/opacity": {"below": 1}}
      }
    ]
  },
  "types": {
    "shape": {
      "type": "variant",
      "tag": "kind",
      "fields": {
        "opacity": {"type": "number", "feature": "transparency", "in": "1.1..", "fixed": 1, "default": 1}
      },
      "cases": {
        "box": {},
        "star": {"in": "2.0..", "feature": "stars", "fields": {"points": {"type": "integer", "default": 5}}},
        "group": {"fields": {"shapes": {"type": "list", "items": {"type": "shape"}}}}
      }
    }
  }
}
