// Decides when a solar minigrid starts its generator, and which lines it switches off and on.
