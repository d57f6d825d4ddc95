"""Each script here imports this first, so that it can then import the modules in test/."""
import pathlib
import sys

sys.path.insert(0, str(pathlib.Path(__file__).resolve().parent.parent / "test"))
