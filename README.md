# Who Digs the Dirt

A drafting game for two to four players, served over TCP. SPEC.md has the brief.

    stet run -- --listen 127.0.0.1:7000
