# Charts Before the Dead Zone

A UDP server that learns where a railway line has signal, and sends each conductor's seating charts before the last usable stretch ends.
