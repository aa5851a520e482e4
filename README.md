# Shared Score Correction Server
A TCP server on which several engravers correct one musical score at once.
