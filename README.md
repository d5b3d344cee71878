# Dome Frame Render Queue

A TCP render queue for planetarium shows. SPEC.md is the brief.
