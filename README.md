# Plates for the Next Set

A UDP server that tells a barbell class which plates to load.

    stet build
    tmp/main --listen 127.0.0.1:9000 --gym gym.json
