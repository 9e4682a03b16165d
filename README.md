# laps
A Stet package that overlays thousands of telemetry traces as a density picture, and finds the laps that leave the usual path.
