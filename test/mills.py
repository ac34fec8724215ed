"""Makes mills' files. `feeders` maps each section's name to the sections that feed it, and `groups` maps
each group's name to its sections."""
import json


def chain(length):
    return {f"s{i}": [f"s{i - 1}"] if i else [] for i in range(length)}


def independent(count):
    return {f"s{i}": [] for i in range(count)}


def make_mill(feeders, groups, address, timeout_ms_of):
    """`timeout_ms_of` is given a device's order, such as "STOP s0"."""
    return dict(
        sections=[dict(name=name, fed_by=fed_by, controller=address, timeout_ms=timeout_ms_of(f"STOP {name}"))
                  for name, fed_by in feeders.items()],
        groups=[dict(name=name, sections=members, switch=address, timeout_ms=timeout_ms_of(f"ISOLATE {name}"))
                for name, members in groups.items()])


def give_each_its_own_address(mill):
    """That makes it slow to load. The first section keeps the plant's, so a first order is seen."""
    for n, device in enumerate(mill["sections"][1:] + mill["groups"]):
        device["controller" if "controller" in device else "switch"] = f"127.1.{n // 250}.{n % 250}:1"


def write_mill(path, mill):
    with open(path, "w") as file:
        file.write(json.dumps(mill))
