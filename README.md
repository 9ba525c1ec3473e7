# overdrive
Sixteen synthesizer voices, each with a four-stage filter whose feedback distorts when it's driven
hard. SPEC.md describes it.
