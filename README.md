# hull

A library for C++ that slices a stream of hull triangles at chosen planes. SPEC.md has the brief.
