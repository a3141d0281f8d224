# The old writer and reader need nothing but Python's standard library.
# files: legacy/cue_reader.py legacy/cue_writer.py
