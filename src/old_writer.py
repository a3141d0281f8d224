"""The Python side of old_writer.stet."""

import cue_writer


def write_reel(file):
    cues = [(record.first, record.last, record.lines) for record in file.records]
    return cue_writer.write_reel(file.title, file.reel, file.reel_count, file.frames, cues)


def write_film(title, reel_lengths, subrip):
    return cue_writer.write_film(title, reel_lengths, subrip)
