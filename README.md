# Meeting Book by Text

A TCP server that rebuilds a savings circle's meeting book from text message fragments.

    stet build
    TOKENS=gateway:a-long-random-token tmp/main --listen 127.0.0.1:7000 --data data
