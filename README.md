# Festival Subtitle Cue Writer

Retimes a translator's captions for the print that will be projected, and writes a cue file for each reel.
