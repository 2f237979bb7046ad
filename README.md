# Lace

A knitting chart editor for the terminal.
