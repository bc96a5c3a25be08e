# carrier-share

Filters a container terminal's cargo messages down to one shipping line's boxes. See SPEC.md.
