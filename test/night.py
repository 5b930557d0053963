#!/usr/bin/env python3
"""Runs the built program, $PROGRAM, against a small relay on the loopback address."""
import email
import email.policy
import os
import pathlib
import shutil
import socketserver
import subprocess
import threading
import time

from samples import EXAMPLES, ZIRCONIA, run_print, write_sample

mails = []
refused = set()
kill_on_greeting = {}  # The process to kill at the connection after this many mails.


class Relay(socketserver.StreamRequestHandler):
    def reply(self, line):
        self.wfile.write(line.encode() + b"\r\n")

    def handle(self):
        if process := kill_on_greeting.pop(len(mails), None):
            return process.kill()
        self.reply("220 relay")
        recipients = []
        for line in self.rfile:
            if line.startswith(b"QUIT"):
                return
            if line.startswith(b"RCPT"):
                recipients.append(line.decode().split("<")[1].split(">")[0])
                if recipients[-1] in refused:
                    self.reply("550 no such user")
                    continue
            if line.startswith(b"DATA"):
                self.reply("354 go on")
                # A dot that starts a line is sent doubled (RFC 5321, 4.5.2).
                rows = iter(self.rfile.readline, b".\r\n")
                data = b"".join(row.removeprefix(b".") for row in rows)
                message = email.message_from_bytes(data, policy=email.policy.default)
                assert recipients == [message["to"]]
                mails.append((recipients[0], message.get_content().replace("\r\n", "\n")))
            self.reply("250 ok")


server = socketserver.TCPServer(("127.0.0.1", 0), Relay)
threading.Thread(target=server.serve_forever, daemon=True).start()


def start(queue, *options):
    relay = "127.0.0.1:%d" % server.server_address[1]
    command = [os.environ["PROGRAM"], queue, "--relay", relay, "--from", "xrd@lab.example"]
    return subprocess.Popen(command + list(options), stderr=subprocess.PIPE, text=True)


def run(exit_code, queue, *options):
    process = start(queue, *options)
    errors = process.communicate()[1]
    assert process.returncode == exit_code, (process.returncode, errors)
    return errors


def section(text, name):
    assert text.count(f"Sample: {name}\n") == 1, text
    return text.split(f"Sample: {name}\n")[1].split("\n\n")[0]


def check_best_cell(text, lattice, edges):
    row = next(line.split() for line in text.splitlines() if line.startswith("  1  "))
    assert " ".join(row[1:3]) == lattice, text
    assert all(abs(float(found) - edge) < 0.01 for found, edge in zip(row[3:6], edges)), text


def new_queue(name, files):
    mails.clear()
    os.mkdir(name)
    for file, (submitter, peaks) in files.items():
        write_sample(pathlib.Path(name, file), peaks, submitter=submitter)


def minerals_get_their_known_cells_across_a_kill(*options):
    shutil.copytree(EXAMPLES, "minerals")
    # The first run's search is smaller, to save time. The second has `options`.
    kill_on_greeting[1] = process = start("minerals", "--no-tls", "--max-edge", "10")
    assert process.wait() == -9 and len(mails) == 1
    run(0, "minerals", "--no-tls", *options)

    assert [to for to, _ in mails] == ["bo@lab.example", "ann@lab.example"]
    bo, ann = (text for _, text in mails)
    check_best_cell(section(bo, "barite.txt"), "orthorhombic P", [5.455, 7.156, 8.884])
    check_best_cell(section(ann, "quartz.txt"), "hexagonal P", [4.913, 4.913, 5.405])
    assert "No merit" in section(ann, "silicon.txt")
    check_best_cell(section(ann, "silicon.txt"), "cubic F", [5.431] * 3)
    assert section(ann, "silicon.txt").endswith("d/Å\n  38.184  2.3550")


def a_slow_search_or_a_refused_address_holds_nobody_up():
    scan = [5 + step / 5 for step in range(500)]
    odd_name = os.fsdecode(b"caf\xe9\n")
    new_queue("odd", {"1": ("gone", []), "scan": ("ann", scan), odd_name: ("bo", [])})
    refused.add("gone@lab.example")
    errors = run(1, "odd", "--no-tls", "--time-limit", "2s")
    assert "550 no such user" in errors and "the search of scan was stopped" in errors
    assert [to for to, _ in mails] == ["bo@lab.example", "ann@lab.example"]
    assert "monoclinic" not in errors + section(mails[1][1], "scan")
    assert "500 lines took more than 2s" in section(mails[1][1], "scan")

    refused.clear()
    run(0, "odd", "--no-tls")
    assert [to for to, _ in mails[2:]] == ["gone@lab.example"]


def a_long_list_of_weak_peaks_arrives_whole():
    noise = [f"{5 + step / 1000:.3f}" for step in range(497)]
    peaks = ["28.442 1000", "47.303 550", "56.122 300", *(f"{angle} 1" for angle in noise)]
    new_queue("noisy", {"s": ("ann", peaks)})
    run(0, "noisy", "--no-tls", "--cells", "1", "--max-edge", "6")
    assert section(mails[0][1], "s").splitlines()[1] == "Set aside as weak: 2θ = " + ", ".join(noise)


def a_million_weak_points_get_a_short_report():
    scan = [f"{5 + step / 10_000:.4f} 1" for step in range(1_000_000)]
    new_queue("raw", {"scan": ("ann", ["28.442 1000", "47.303 550", "56.122 300", *scan])})
    run(0, "raw", "--no-tls")
    assert section(mails[0][1], "scan").splitlines() == [
        "No merit: M20 needs 20 lines, from a file with no mistakes.",
        "Not indexed: the file has more than 500 peaks, and may be a raw scan.",
    ]


def a_file_too_large_for_memory_holds_nobody_up():
    new_queue("huge", {"frames": ("ann", []), "s": ("bo", [])})
    os.truncate("huge/frames", 1 << 40)  # This is sparse, and takes no room.
    assert "too large" in run_print("huge/frames", exit_code=1).stderr
    assert "frames isn't reported" in run(1, "huge", "--no-tls")
    assert [to for to, _ in mails] == ["bo@lab.example"]
    shutil.rmtree("huge")


def a_short_sample_whose_search_is_stopped_is_told_that_it_has_no_merit():
    new_queue("stopped", {"short": ("ann", [28.442, 47.303, 56.122])})
    run(0, "stopped", "--no-tls", "--max-index", "9", "--time-limit", "200ms")
    assert section(mails[0][1], "short").splitlines() == [
        "3 lines at λ = 1.5406 Å",
        "No merit: M20 needs 20 lines, and this sample has 3.",
        "Not indexed: searching its 3 lines took more than 200ms of CPU time.",
    ], mails


def a_stopped_monoclinic_search_leaves_the_other_cells():
    # With these options, the monoclinic search takes forty times as long as the other.
    options = ["--max-index", "1", "--low-lines", "20", "--cells", "1", "--time-limit", "2s"]
    new_queue("slow", {"z": ("ann", ZIRCONIA)})
    printed = run_print("slow/z", *options)
    errors = run(0, "slow", "--no-tls", *options)
    warning = "nightly-index: the monoclinic search of z was stopped, and its report will say so\n"
    assert errors.endswith(warning) and printed.stderr.endswith(warning)
    assert printed.stdout == mails[0][1]

    lines = section(mails[0][1], "z").splitlines()
    assert lines[2] == "  1  orthorhombic P  3.1220  3.5476  4.3780  90 90 90  48.49  3.2      17"
    assert lines[3].startswith("Cell 1 misses") and lines[4] == "Lines that no cell explains:"
    assert lines[-1] == "The monoclinic search was stopped.", lines


def links_and_unfinished_files_stay_in_the_queue():
    new_queue("waiting", {"slow": ("ann", [])})
    os.symlink("slow", "waiting/link")
    with open("waiting/slow", "a"):
        errors = run(1, "waiting", "--no-tls")
    assert "link isn't reported" in errors and "slow isn't reported" in errors and not mails


def nothing_is_sent_in_plain_text_unless_asked():
    new_queue("plain", {"s": ("ann", [])})
    assert "doesn't offer STARTTLS" in run(1, "plain") and not mails


def a_sample_is_printed_while_a_run_has_its_queue():
    new_queue("busy", {"slow": ("ann", [28.442, 47.303, 56.122]), "s": ("bo", [])})
    process = start("busy", "--no-tls", "--max-index", "9", "--time-limit", "60s")
    try:
        while not (files := list(pathlib.Path("busy").glob("pending/*/s"))):
            assert process.poll() is None
            time.sleep(0.01)
        assert run_print(files[0].resolve()).stdout.startswith("Sample: s\n0 lines")
        assert "another run has the queue" in run(2, "busy", "--no-tls")
    finally:
        process.kill()
        process.wait()


if __name__ == "__main__":
    # slow/examples.py runs this one with the default settings.
    minerals_get_their_known_cells_across_a_kill("--max-edge", "10")
    a_slow_search_or_a_refused_address_holds_nobody_up()
    a_long_list_of_weak_peaks_arrives_whole()
    a_million_weak_points_get_a_short_report()
    a_file_too_large_for_memory_holds_nobody_up()
    a_short_sample_whose_search_is_stopped_is_told_that_it_has_no_merit()
    a_stopped_monoclinic_search_leaves_the_other_cells()
    links_and_unfinished_files_stay_in_the_queue()
    nothing_is_sent_in_plain_text_unless_asked()
    a_sample_is_printed_while_a_run_has_its_queue()
