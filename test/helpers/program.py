"""Starts the built program."""
import os, subprocess


def run(maze, options="", stdout=subprocess.PIPE, timeout=120):
    """Gives it the maze on standard input. It has to succeed, and what it prints is in bytes."""
    return subprocess.run(
        [os.environ["PROGRAM"], *options.split()],
        input=maze.encode(), stdout=stdout, stderr=subprocess.PIPE, check=True, timeout=timeout,
    )


def draw(maze, options=""):
    """Returns the picture's text."""
    return run(maze, options).stdout.decode()


def in_shell(command):
    """Returns the arguments that run a shell command, in which the program is called cornrace."""
    return ["sh", "-c", 'cornrace() { "$PROGRAM" "$@"; }; ' + command]
