# Live Shoreline Rate Feed

A TCP server that takes walkers' GPS shoreline crossings, and keeps each transect's rates of retreat
or advance. SPEC.md is the brief, and NOTES.md has the rules.
