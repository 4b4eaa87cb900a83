#!/usr/bin/env python3
# A model whose years mostly tie takes about as long as a similar one with fewer ties.
#
# Other scripts run alongside, so this compares processor time on one core, and takes the median of
# several rounds. slow/billion.sh times the longest runs on all the cores.
import os
import statistics
import subprocess
from pathlib import Path


def seconds(model, years):
    Path("model.json").write_text(model)
    command = [os.environ["PROGRAM"], "report", "model.json", "--years", str(years)]
    start = os.times().children_user
    subprocess.run(command, env=os.environ | {"STET_CORES": "1"}, capture_output=True, check=True)
    return os.times().children_user - start


def slowdown(name, old, new):
    tied = Path(__file__).with_name(name).read_text()
    similar = tied.replace(old, new)
    assert similar != tied

    # That's about 30 million years with --thorough, and fewer on an unoptimized build.
    years = 1_000_000
    while seconds(similar, years) < 1:
        years *= 2

    ratio = statistics.median(seconds(tied, years) / seconds(similar, years) for _ in range(5))
    print(f"{name} takes {ratio:.2f} times as long")
    return ratio


rare = slowdown("rare.json", "0.0005", "0.005")
stop_loss = slowdown("stop_loss.json", '"only"', '"only", "percent_paid": 99')
if max(rare, stop_loss) > 1.4:
    raise SystemExit("years that tie slow the run down")
