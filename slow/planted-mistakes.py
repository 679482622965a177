#!/usr/bin/env python3
"""Plants one mistake at a time in a copy of the page, and fails unless its test catches it."""
import pathlib
import shutil
import subprocess
import sys
import tempfile

# The file, its right text, the mistake, and then the tests and some words from the title of one.
MISTAKES = [
    ("views/parts.stet", "data-laps={number}", "data-laps={number.map(n => -n)}",
     "address.tests", "the address names"),
    ("views/shapes.stet", "% 2 == 0)", "% 2 == 1)",
     "views/board.tests", "passing over"),
    ("views/advice.stet", "for failure in survey.failures key", "for failure in survey.failures[..1] key",
     "hints.tests", "a dead end"),
    ("views/advice.stet", "<Edge strand={strand}/>", "<WrongEdge strand={strand}/>",
     "hints.tests", "the next edge"),
    ("game.stet", "if @history.redo(edit @attempt) { saving.save() }", "_ = @history.redo(edit @attempt)",
     "saving.tests", "a later visit"),
    ("views/faults.stet", "signed(miscount.laps)", "signed(miscount.laps.abs())",
     "views/status.tests", "tagged as negative"),
    ("views/shapes.stet", "{cell.x * pitch + pitch / 2} {cell.y * pitch + pitch / 2}",
     "{cell.y * pitch + pitch / 2} {cell.x * pitch + pitch / 2}",
     "views/board.tests", "where its name says"),
    ("views/parts.stet", '"{i + 1}"', '"{i}"',
     "views/board.tests", "where its name says"),
    ("views/shelves.stet", "needs(level.hardest)", "needs(:steps)",
     "views/shelves.tests", "what it needs"),
    ("views/faults.stet", "{peg.x * pitch} {peg.y * pitch}", "{peg.y * pitch} {peg.x * pitch}",
     "views/status.tests", "on its own peg"),
    ("views/faults.stet", "shapes.wire(sketch, strands)", "shapes.wire(sketch, strands[1..])",
     "views/status.tests", "a stray loop is marked"),
    ("views/faults.stet", "some(:miscounts(_) | :unreached(_)) if", "some(:miscounts(_)) if",
     "views/status.tests", "a stray loop is marked"),
    ("pointer.stet", " or game.is_solved {", " {",
     "game.tests", "a solved board"),
    ("game.stet", "if not @is_solved { change", "if true { change",
     "game.tests", "a solved board"),
    ("game.stet", "not @is_solved and @selected", "@selected",
     "game.tests", "a solved board"),
    ("game.stet", "@history.clear()\n  @selected = none", "@history.clear()",
     "game.tests", "the picked cell"),
    ("pointer.stet", "event.button == 0 and not event.ctrl", "event.button == 0",
     "pointer.tests", "Ctrl"),
    ("views/advice.stet", "cell_name(cell)} transform={shapes.middle_of(cell)}", "cell_name(cell)}",
     "hints.tests", "rings the cell"),
    ("views/advice.stet", '"supposed" transform={shapes.middle_of(found.survey.cell)}', '"supposed"',
     "hints.tests", "a hint nudges"),
    ("explanation.stet", "penciled in {cell_name(cell)}",
     "penciled in {cell_name(Cell { x: cell.y, y: cell.x })}",
     "hints.tests", "rings the cell"),
    ("keys.stet", 'keys: "delete"', 'keys: "end"',
     "keys.tests", "Delete rubs out"),
    ("game.stet", "@selected = none\n  @writes_maybes = false", "@selected = none",
     "maybes.tests", "M flips"),
    ("rules/sketch.stet", "numbers.keys().sorted()", "numbers.keys()",
     "maybes.tests", "with the switch on, a number"),
    ("saving.stet", "if theirs != ours and", "if theirs.sketch != ours.sketch and",
     "trials.tests", "reach another tab"),
    ("game.stet", "if @attempt == before", "if @attempt.sketch == before.sketch",
     "trial_model.tests", "a plain model"),
    ("views/steady.stet", "on.keydown={keep_length()}",
     "on.keydown={if not event.ctrl { keep_length() }}",
     "views/steady.tests", "had cleared a fault"),
    ("game.stet", "can_wire_up = @has_pad and ", "can_wire_up = ",
     "wiring.tests", "teach drawing"),
    ("game.stet", "not @is_solved and @sketch.has_every_number()", "@sketch.has_every_number()",
     "wiring.tests", "under wrong numbers"),
    ("game.stet", "if @can_wire_up {", "if @has_pad {",
     "wiring.tests", "W waits"),
    ("views/steady.stet", "on.keydown={keep_length()}",
     'on.keydown={if event.key != "w" { keep_length() }}',
     "views/steady.tests", "when W takes"),
    ("views/steady.css", "overflow-anchor: none", "overflow-anchor: auto",
     "views/steady.tests", "no key of the game"),
    ("views/steady.stet", "prevent_scroll: true", "prevent_scroll: false",
     "views/steady.tests", "has the focus"),
    ("app.stet", "fingers.watch_for_pinch(event)", "if event.client_y > 283.0 { fingers.watch_for_pinch(event) }",
     "fingers.tests", "whatever follows"),
    ("pointer.stet", "if game.before_stroke != game.attempt { has_changed_wire = true }", "has_changed_wire = true",
     "fingers.tests", "whatever follows"),
    ("pointer.stet", "..held, at, peg, has_changed_wire }",
     "..held, at, peg, has_changed_wire: has_changed_wire and game.before_stroke != game.attempt }",
     "fingers.tests", "once a finger"),
    ("fingers.stet", "grip.is_finger and ", "",
     "fingers.tests", "the mouse"),
    ("keys.stet", "some(:undo | :redo)", "some(:undo | :redo | :maybe)",
     "keys.tests", "a held key"),
]


def is_caught(project, file, right, wrong, tests, title):
    path = project / "site/src" / file
    source = path.read_text()
    if source.count(right) != 1:
        sys.exit(f"{file} no longer has just one `{right}`, so bring this list up to date.")

    command = ["stet", "test", f"site/src/{tests}", "--only", title]
    subprocess.run(command, cwd=project, capture_output=True, check=True)
    path.write_text(source.replace(right, wrong))
    run = subprocess.run(command, cwd=project, capture_output=True, text=True)
    path.write_text(source)

    # A mistake that doesn't compile hasn't been tried.
    return run.returncode != 0 and ": failed: " in run.stdout + run.stderr


with tempfile.TemporaryDirectory() as folder:
    copy = pathlib.Path(folder) / "project"
    skipped = shutil.ignore_patterns(".git", "tmp", "dist")
    shutil.copytree(pathlib.Path(__file__).resolve().parent.parent, copy, symlinks=True, ignore=skipped)
    missed = 0
    for mistake in MISTAKES:
        caught = is_caught(copy, *mistake)
        missed += not caught
        print("caught" if caught else "MISSED", f"{mistake[0]}: {mistake[2]}", flush=True)

sys.exit(1 if missed else 0)
