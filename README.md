# Thinking time

A TCP server that keeps two curling teams' thinking time.
