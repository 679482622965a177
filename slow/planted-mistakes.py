#!/usr/bin/env python3
"""Plants one mistake at a time in a copy of the page, and fails unless its test catches it."""
import pathlib
import shutil
import subprocess
import sys
import tempfile
import typing


class Mistake(typing.NamedTuple):
    breaks: str  # The rule that the mistake is meant to break.
    file: str  # This and `tests` are in site/src.
    right: str  # Text that's in the file just once.
    wrong: str  # What takes its place.
    tests: str
    title: str  # Some words from the title of the test that has to fail.


MISTAKES = [
    Mistake(
        "A cell is tinted by its own number, and not by its negative.",
        "views/parts.stet", "data-laps={number}", "data-laps={number.map(n => -n)}",
        "address.tests", "the address names"),
    Mistake(
        "Which wire is on top at a crossing depends on the peg, as in weaving.",
        "views/shapes.stet", "% 2 == 0)", "% 2 == 1)",
        "views/board.tests", "passing over"),
    Mistake(
        "A dead end shows everything that goes wrong there.",
        "views/advice.stet", "for failure in survey.failures key",
        "for failure in survey.failures[..1] key",
        "hints.tests", "a dead end"),
    Mistake(
        "A hint marks a missing strand as wanted, and not as wrong.",
        "views/advice.stet", "<Edge strand={strand}/>", "<WrongEdge strand={strand}/>",
        "hints.tests", "the next edge"),
    Mistake(
        "Redo is saved.",
        "game.stet", "if @history.redo(edit @attempt) { saving.save() }",
        "_ = @history.redo(edit @attempt)",
        "saving.tests", "a later visit"),
    Mistake(
        "A miscount's tag keeps its minus sign.",
        "views/faults.stet", "signed(miscount.laps)", "signed(miscount.laps.abs())",
        "views/status.tests", "tagged as negative"),
    Mistake(
        "Each cell is drawn in its own row and column.",
        "views/shapes.stet", "{cell.x * pitch + pitch / 2} {cell.y * pitch + pitch / 2}",
        "{cell.y * pitch + pitch / 2} {cell.x * pitch + pitch / 2}",
        "views/board.tests", "where its name says"),
    Mistake(
        "Rows are numbered from 1.",
        "views/parts.stet", '"{i + 1}"', '"{i}"',
        "views/board.tests", "where its name says"),
    Mistake(
        "Each level says what it needs.",
        "views/shelves.stet", "needs(level.hardest)", "needs(:steps)",
        "views/shelves.tests", "what it needs"),
    Mistake(
        "A spark is drawn on its own peg.",
        "views/faults.stet", "{peg.x * pitch} {peg.y * pitch}", "{peg.y * pitch} {peg.x * pitch}",
        "views/status.tests", "on its own peg"),
    Mistake(
        "Every strand of a stray loop is marked.",
        "views/faults.stet", "shapes.wire(sketch, strands)", "shapes.wire(sketch, strands[1..])",
        "views/status.tests", "a stray loop is marked"),
    Mistake(
        "A stray loop isn't marked until the hand lets go.",
        "views/faults.stet", "some(:miscounts(_) | :unreached(_)) if", "some(:miscounts(_)) if",
        "views/status.tests", "a stray loop is marked"),
    Mistake(
        "A solved board takes no drag.",
        "pointer.stet", " or game.is_solved {", " {",
        "game.tests", "a solved board"),
    Mistake(
        "A solved board takes no wire from the keyboard.",
        "game.stet", "if not @is_solved { change", "if true { change",
        "game.tests", "a solved board"),
    Mistake(
        "A solved board takes no pencil.",
        "game.stet", "not @is_solved and @selected", "@selected",
        "game.tests", "a solved board"),
    Mistake(
        "No cell stays picked when another puzzle opens.",
        "game.stet", "@history.clear()\n  @selected = none", "@history.clear()",
        "game.tests", "the picked cell"),
    Mistake(
        "A click with Ctrl lays nothing.",
        "pointer.stet", "event.button == 0 and not event.ctrl", "event.button == 0",
        "pointer.tests", "Ctrl"),
    Mistake(
        "A hint's ring is on the cell that it names.",
        "views/advice.stet", "cell_name(cell)} transform={shapes.middle_of(cell)}",
        "cell_name(cell)}",
        "hints.tests", "rings the cell"),
    Mistake(
        "A number that a hint tries on is drawn in its cell.",
        "views/advice.stet", '"supposed" transform={shapes.middle_of(found.survey.cell)}',
        '"supposed"',
        "hints.tests", "a hint nudges"),
    Mistake(
        "A hint about a wrong number names the right cell.",
        "explanation.stet", "penciled in {cell_name(cell)}",
        "penciled in {cell_name(Cell { x: cell.y, y: cell.x })}",
        "hints.tests", "rings the cell"),
    Mistake(
        "Delete rubs out.",
        "keys.stet", 'keys: "delete"', 'keys: "end"',
        "keys.tests", "Delete rubs out"),
    Mistake(
        "The Maybe switch is off whenever a puzzle opens.",
        "game.stet", "@selected = none\n  @writes_maybes = false", "@selected = none",
        "maybes.tests", "M flips"),
    Mistake(
        "Maybes come lowest first.",
        "rules/sketch.stet", "numbers.keys().sorted()", "numbers.keys()",
        "maybes.tests", "with the switch on, a number"),
    Mistake(
        "Try and Keep reach another tab, though they change nothing on the board.",
        "saving.stet", "if theirs != ours and", "if theirs.sketch != ours.sketch and",
        "trials.tests", "reach another tab"),
    Mistake(
        "Try and Keep are steps of Undo, though they change nothing on the board.",
        "game.stet", "if @attempt == before", "if @attempt.sketch == before.sketch",
        "trial_model.tests", "a plain model"),
    Mistake(
        "The board stays still when Undo's key takes a message away.",
        "views/steady.stet", "on.keydown={keep_length()}",
        "on.keydown={if not event.ctrl { keep_length() }}",
        "views/steady.tests", "had cleared a fault"),
    Mistake(
        "Wire it up does nothing in a lesson that has no pad.",
        "game.stet", "can_wire_up = @has_pad and ", "can_wire_up = ",
        "wiring.tests", "teach drawing"),
    Mistake(
        "Wire it up can't be used on a solved board.",
        "game.stet", "not @is_solved and @sketch.has_every_number()", "@sketch.has_every_number()",
        "wiring.tests", "under wrong numbers"),
    Mistake(
        "W waits for a number in every blank.",
        "game.stet", "if @can_wire_up {", "if @has_pad {",
        "wiring.tests", "W waits"),
    Mistake(
        "The board stays still when W takes a message away.",
        "views/steady.stet", "on.keydown={keep_length()}",
        'on.keydown={if event.key != "w" { keep_length() }}',
        "views/steady.tests", "when W takes"),
    Mistake(
        "The browser's scroll anchoring doesn't move the board.",
        "views/steady.css", "overflow-anchor: none", "overflow-anchor: auto",
        "views/steady.tests", "no key of the game"),
    Mistake(
        "Passing the focus to a button doesn't scroll to it.",
        "views/steady.stet", "prevent_scroll: true", "prevent_scroll: false",
        "views/steady.tests", "has the focus"),
    Mistake(
        "A second finger calls off the first even if it lands above the board.",
        "fingers.stet", "if is_extra(event) and pointer.grip",
        'if is_extra(event) and not (document.get_element_by_id("board") is some(board)'
            " and event.client_y < board.get_bounding_client_rect().top) and pointer.grip",
        "fingers.tests", "whatever follows"),
    Mistake(
        "A drag along the battery changes no wire, so it can still become a pinch.",
        "pointer.stet", "if game.before_stroke != game.attempt { has_changed_wire = true }",
        "has_changed_wire = true",
        "fingers.tests", "whatever follows"),
    Mistake(
        "A finger that has put the wire back as it was still keeps the board.",
        "pointer.stet", "..held, at, peg, has_changed_wire }",
        "..held, at, peg, has_changed_wire: has_changed_wire and game.before_stroke != game.attempt }",
        "fingers.tests", "once a finger"),
    Mistake(
        "Fingers don't call off a drag of the mouse.",
        "fingers.stet", "grip.is_finger and ", "",
        "fingers.tests", "the mouse"),
    Mistake(
        "A held M flips the switch just once.",
        "keys.stet", "some(:undo | :redo)", "some(:undo | :redo | :maybe)",
        "keys.tests", "a held key"),
]


def is_caught(project, mistake):
    _, file, right, wrong, tests, title = mistake
    path = project / "site/src" / file
    source = path.read_text()
    if source.count(right) != 1:
        sys.exit(f"{file} no longer has just one `{right}`, so bring this list up to date.")

    command = ["stet", "test", f"site/src/{tests}", "--only", title]
    subprocess.run(command, cwd=project, capture_output=True, check=True)
    path.write_text(source.replace(right, wrong))
    run = subprocess.run(command, cwd=project, capture_output=True, text=True)
    path.write_text(source)

    # A mistake that doesn't compile hasn't been tried.
    return run.returncode != 0 and ": failed: " in run.stdout + run.stderr


with tempfile.TemporaryDirectory() as folder:
    copy = pathlib.Path(folder) / "project"
    skipped = shutil.ignore_patterns(".git", "tmp", "dist")
    shutil.copytree(pathlib.Path(__file__).resolve().parent.parent, copy, symlinks=True, ignore=skipped)
    missed = 0
    for mistake in MISTAKES:
        caught = is_caught(copy, mistake)
        missed += not caught
        print("caught" if caught else "MISSED", f"{mistake.file}: {mistake.breaks}", flush=True)

sys.exit(1 if missed else 0)
