# Twelve Language Message Desk
A TCP server that gives a portal its messages in the reader's language.
