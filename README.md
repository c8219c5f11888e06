# whylate

Profiles the startup of a set of services on Linux, to show why their screen appears late.
