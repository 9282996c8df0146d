// The King's Bad Penny: reads the king's orders a line at a time, and prints what comes of them.
import cli
import io
import system
import ./commands
import ./court
import ./crown
import ./epitaph
import ./help { help_text, introduction }
import ./realm { Realm }
import ./year

// Rule a small kingdom through its mint. Type help in the game for your orders.
data Options {
  seed: u32?,  // replay the reign that has this number
}

Options is cli.Cli { seed as "--seed N" }

// Reports on the year, and returns whether the reign goes on.
fn end_year(edit realm: Realm) -> Bool {
  proved require realm.accounts_add_up()
  claim realm.accounts_add_up()

  courses = realm.cathedral.courses
  ending = year.pass(edit realm)
  Console.print("\n{court.annual_account(realm)}\n")
  if realm.cathedral.courses < courses { Console.print("{court.fallen_course(realm)}\n") }
  if ending is some(end) {
    Console.print("{court.people(realm)}\n\n{epitaph.write(realm, end)}")
    return false
  }

  Console.print(court.situation(realm))
  true
}

// Answers one line, and returns whether the reign goes on.
fn answer(edit realm: Realm, line: Str) -> Bool {
  proved require realm.accounts_add_up()
  claim realm.accounts_add_up()

  // A line changes nothing, unless it's read as next or as an order that's obeyed.
  claim crown.obey returned _ or year.pass called or identical(realm, old realm)
  claim before crown.obey(_, order) {
    last commands.parse returned command and command == :order(order)
  }

  claim before year.pass(_) { commands.parse returned :next }

  command = commands.parse(line) catch mistake {
    Console.print(mistake.advice)
    return true
  }

  match command {
    :order(order) => {
      deed = crown.obey(edit realm, order) catch refusal {
        Console.print(court.refuse(refusal))
        return true
      }

      Console.print(court.confirm(deed, realm))
    }
    :next => return end_year(edit realm)
    :look => Console.print(court.situation(realm))
    :coins => Console.print(court.assay(realm))
    :account => Console.print(court.annual_account(realm))
    :follow(issue_year) => Console.print(court.travels(realm, issue_year))
    :help => Console.print(help_text)
    :quit => {
      Console.print("You abdicate, and take up beekeeping.")
      return false
    }
  }

  true
}

fn main() -> u8 {
  options = cli.read<Options>("bad-penny") catch e { return cli.report(e) }
  seed = options.seed else u32(Random.below(100_000))
  var realm = Realm.new(seed)
  Console.print(introduction(seed))
  Console.print(court.situation(realm))
  loop {
    bytes = io.read_stdin_line(system.no_limit) else break
    line = bytes.utf8_lossy()
    if not line.is_blank() and not answer(edit realm, line) { break }
  }

  0
}
