# Two Rankings in One Feed

An HTTP feed service that blends the current and a proposed ranking into each reader's page, and
tells release managers which one's picks drew more reactions. SPEC.md describes it.
