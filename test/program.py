"""Runs the built program."""
import contextlib
import os
import subprocess

from fake_relay import PASSWORD

ANN, BO, CY = "ann@example.com", "bo@example.com", "cy@example.com"


def command_for(arguments):
    return [os.environ["PROGRAM"], *arguments.split()]


def run(arguments, **environment):
    return subprocess.run(
        command_for(arguments),
        env={**os.environ, **environment},
        capture_output=True,
        text=True,
        timeout=60,
    )


def send_arguments(relay, options, captures, without=()):
    """Ann is always a recipient, and runs with the same relay share a sent log.

    `without` lists the usual options to leave out, for the program's default or one in `options`.
    """
    usual = {
        "--relay": relay.address,
        "--tls": relay.tls,
        "--from": "ops@example.com",
        "--to": ANN,
        "--sent-log": f"{relay.address}.log",
    }
    given = [f"{name} {value}" for name, value in usual.items() if name not in without]
    return " ".join(["send", captures, *given, options])


def send(
    relay, options="", captures="north.cap", without=(), password=PASSWORD, trusted="relay.pem"
):
    """Runs a `send` to its end, and checks that it doesn't show the password."""
    arguments = send_arguments(relay, options, captures, without)
    result = run(arguments, RELAY_PASSWORD=password, SSL_CERT_FILE=trusted)
    assert password not in result.stdout + result.stderr
    return result


@contextlib.contextmanager
def sending(
    relay,
    options="",
    captures="north.cap",
    stdout=subprocess.DEVNULL,
    stderr=subprocess.DEVNULL,
    shell_redirect="",
):
    """Starts a `send`, which is killed if it outlasts the block."""
    command = command_for(send_arguments(relay, options, captures))
    if shell_redirect:
        command = ["sh", "-c", f'exec "$@" {shell_redirect}', "sh", *command]
    program = subprocess.Popen(command, stdout=stdout, stderr=stderr)
    try:
        yield program
    finally:
        program.kill()


def expect_failure(result, exit_code, errors):
    assert (result.returncode, result.stderr) == (exit_code, errors), result
