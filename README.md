# oldestfit
Finds which versions of a file format can hold a document, and what stands in the way of the rest.
