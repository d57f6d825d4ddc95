../test/wire.py