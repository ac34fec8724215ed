"""Runs a script's checks, and measures or limits what the built program uses."""
import asyncio
import inspect
import resource


def run_checks(checks):
    # The plant needs a file for each of thousands of connections.
    _, most_files = resource.getrlimit(resource.RLIMIT_NOFILE)
    resource.setrlimit(resource.RLIMIT_NOFILE, (min(most_files, 4096), most_files))
    for check in checks:
        if inspect.iscoroutinefunction(check):
            asyncio.run(asyncio.wait_for(check(), 50))
        else:
            check()


def cpu_seconds_of_finished_runs():
    usage = resource.getrusage(resource.RUSAGE_CHILDREN)
    return usage.ru_utime + usage.ru_stime


def allow_few_files():
    resource.setrlimit(resource.RLIMIT_NOFILE, (64, 64))
