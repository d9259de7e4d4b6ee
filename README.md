# dyemap

Sets the par for a region-dyeing puzzle. SPEC.md describes it.
