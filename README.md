# Throw In Another Moon
A C library that steps a small planetary system under mutual gravity. See SPEC.md.
