# replicated

Add-wins sets and nested maps that synchronise through small deltas.
