# pace

Paces unrelated scripts against several shared rate limits at once. SPEC.md describes it.
