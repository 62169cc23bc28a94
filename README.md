# focusmap
A TCP server that collects keyboard focus movements from accessibility audits, and maps a site's real navigation. SPEC.md says what it's for.
