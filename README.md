# rumble
A library for C that measures tiny changes in seismic wave speed from background noise.
