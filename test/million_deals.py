"""A log of a million deals, and a way to run the built program on it, for the scripts to share."""
import os
import subprocess
import time

DEALS = 1_000_000
ENDS = ["Won", "Lost", "Demo", "Lost", "Lead"]
TERMS = "--stages Lead,Demo --earlier 2026-01 --later 2026-02 --age 9 --as-of 2026-03-01".split()


def write_log(name, is_parked=False):
    """Each deal has its own owner. If it's parked, it's On Hold between its two other rows."""
    with open(name, "w") as log:
        log.write("deal,date,stage,amount,owner\n")
        for at in range(DEALS):
            deal, month = at * 7919 % DEALS, 1 + at % 2  # The ids aren't in order.
            log.write(f"d{deal},2026-0{month}-01,Lead,{at % 997},Owner {deal}\n")
            if is_parked:
                log.write(f"d{deal},2026-0{month}-02,On Hold,5,\n")
            log.write(f"d{deal},2026-0{month}-03,{ENDS[at % 5]},,\n")


def run(log, *options, timeout=None):
    command = [os.environ["PROGRAM"], log, *TERMS, *options]
    return subprocess.run(command, stdout=subprocess.PIPE, text=True, timeout=timeout, check=True).stdout


def table_and_time_limit(log):
    """The log's plain table, and how many seconds a run that does more may take on this machine."""
    start = time.monotonic()
    table = run(log, "--table")
    return table, 15 * (time.monotonic() - start) + 10
