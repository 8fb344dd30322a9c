# Ferrets Under the Sofa

A game of hiding and stealing socks for three to five players, served over TCP.

    stet build
    tmp/main --listen 127.0.0.1:9000
