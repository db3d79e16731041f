# Runs a script's scenarios: all of them, or those that are named, as in
#
#     PROGRAM=tmp/main test/terminal.py editing_keys
import os, sys, tempfile

SCENARIOS = {}


# Marks a function as a scenario, to be run once for each case. A case is its argument, or a tuple of them.
def scenario(cases=[()]):
    def register(function):
        SCENARIOS[function.__name__] = function, [case if isinstance(case, tuple) else (case,) for case in cases]
        return function
    return register


# Runs each case in an empty folder of its own.
def run_scenarios():
    names, home = sys.argv[1:] or [*SCENARIOS], os.getcwd()
    if not all(name in SCENARIOS for name in names):
        sys.exit(f"The scenarios are {', '.join(SCENARIOS)}.")
    for name in names:
        function, cases = SCENARIOS[name]
        for case in cases:
            print(name, *map(repr, case), flush=True)
            with tempfile.TemporaryDirectory(dir=home) as folder:
                os.chdir(folder)
                function(*case)
                os.chdir(home)
