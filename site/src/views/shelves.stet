// Choosing a puzzle, and what's said about the one that's open.
import icons { Icon }
import ../address
import ../catalog { Entry }
import ../game
import ../rules/deduction { Technique }
import ../saving

const numbers_in_a_row = 7

pub view Shelves() {
  <nav class="shelves" aria-label="Levels">
    for shelf in catalog.shelves key shelf {
      is_open = shelf == game.entry.shelf
      entry = if is_open { game.entry } else { saving.progress.first_unsolved(shelf) }
      <a href="?puzzle={entry.name()}" aria-current={if is_open { "true" } else { none }}>
        {shelf.title()}
      </a>
    }
  </nav>
}

// The row of numbers that has the open puzzle in it.
pub view Picker() {
  live shelf = game.entry.shelf
  live first = (game.entry.number - 1) / numbers_in_a_row * numbers_in_a_row + 1
  live last = min(@first + numbers_in_a_row - 1, @shelf.last_number())

  <nav class="picker" aria-label="Puzzles">
    if @first > 1 {
      <a
        href="?puzzle={Entry { shelf: @shelf, number: @first - 1 }.name()}"
        aria-label="Earlier puzzles"
      >
        <Icon name={icons.chevron_left}/>
      </a>
    }
    for number in @first..=@last {
      entry = Entry { shelf: @shelf, number }
      is_solved = saving.progress.has_solved(entry)
      <a
        href="?puzzle={entry.name()}"
        class.is-solved={is_solved}
        aria-label="{entry.label()}{if is_solved { ", solved" } else { "" }}"
        aria-current={if entry == game.entry { "page" } else { none }}
      >
        "{number}"
      </a>
    }
    if @last < @shelf.last_number() {
      <a
        href="?puzzle={Entry { shelf: @shelf, number: @last + 1 }.name()}"
        aria-label="Later puzzles"
      >
        <Icon name={icons.chevron_right}/>
      </a>
    }
  </nav>
}

pub view BadLinkNotice() {
  if address.is_from_bad_link {
    <p class="bad-link" role="alert">
      "That link names no puzzle, so here is {game.entry.label()}."
    </p>
  }
}

table needs(technique: Technique) -> Str {
  :steps       => "Each follows from how far it is from the others, or from the battery."
  :corners     => "For some you'll need to rule out a checkerboard."
  :one_circuit => "For some you'll need to rule out a checkerboard or a second loop."
  :look_ahead  => "For some you'll need to try a number and see what it does to a neighbor."
}

pub view Introduction() {
  <div class="introduction">
    if game.entry.lesson() is some(lesson) {
      <h2><small>"{game.entry.label()} "</small>{lesson.title}</h2>
      <p>{lesson.advice}</p>
    } else if game.entry.shelf is :level(level) {
      <h2><small>"{level.size} × {level.size} "</small>{game.entry.label()}</h2>
      <p class.keeps-its-room={game.is_solved}>
        "{game.puzzle.deductions.size} numbers are missing. {needs(level.hardest)}"
      </p>
    }
  </div>
}
