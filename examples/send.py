#!/usr/bin/env python3
# send.py HOST PORT < COMMANDS
#
# Streams commands to the plotter, and prints its replies as they come.
import socket
import sys
import threading

plotter = socket.create_connection((sys.argv[1], int(sys.argv[2])))


def send_commands():
    for line in open(0, "rb", buffering=0):
        plotter.sendall(line.rstrip(b"\n") + b"\n")
    plotter.shutdown(socket.SHUT_WR)


threading.Thread(target=send_commands, daemon=True).start()
for reply in plotter.makefile():
    print(reply, end="", flush=True)
