# nearsort

A Stet package that sorts nearly sorted lists, as SPEC.md describes.
