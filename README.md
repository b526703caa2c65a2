# reorder
A Stet package that decides when and how much to replenish a stock. SPEC.md describes it.
