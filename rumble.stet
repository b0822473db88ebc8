// Measures tiny changes in seismic wave speed from background noise.
