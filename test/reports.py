"""The lines that several scripts expect on standard error. A role is "message" or "glyph"."""
KEPT = {"message": "text", "glyph": "glyphs"}

WAITING_TO_START = "refresher: waiting for a save of the message file to finish\n"


def problem(reason, role="message"):
    return f"refresher: {reason}, so the sign keeps its {KEPT[role]}\n"


def being_written(role="message"):
    return problem(f"the {role} file is still being written", role)


def following(role="message"):
    return f"refresher: following the {role} file again\n"


def no_watch(role="message"):
    return f"refresher: the {role} file can't be watched, so it's being checked every second\n"
