// These tests run the real main on a simulated machine.
import random
import server/scenarios {
  CommandResult, check_all_or_nothing, check_concurrent, power_loss, run_command, read_file_bytes,
  remove_file, start_command, write_file,
}
import ./manifests

const header = "name,size,style,subject,minutes\n"
const add_koi = "book add Koi --size 12 --style japanese --subject animal/fish --minutes 180"
const add_rose = "book add Rose --size 8 --style 'Old School' --subject flower --minutes 60"
const add_wren = "book add Wren --size 5 --style dotwork --subject animal/bird --minutes 45"
const rescue = "book export --rescue"
const shrink_koi = "book add koi --size 9 --style japanese --subject animal/fish --minutes 120"

// Runs a scene on a machine that has a store named "book", after these commands have succeeded.
fn with_store(setup: [Str], scene: fn()) {
  scenarios.run(main, autostart: false, () => {
    expect run_command("book init") == CommandResult { stdout: "The store is ready.\n" }
    for command in setup { expect run_command(command).exit_code == 0 }
    scene()
  })
}

fn failure(exit_code: Int, message: Str) -> CommandResult {
  CommandResult { exit_code, stderr: "flash: {message}\n" }
}

test "designs are added, exported and removed" with scenarios {
  with_store([add_koi], () => {
    expect run_command(add_rose) == CommandResult { stdout: "Saved 1 design.\n" }
    expect run_command("book export").stdout
      == "{header}Koi,12,japanese,animal/fish,180\nRose,8,old school,flower,60\n"
    expect run_command("book remove KOI") == CommandResult { stdout: "Removed 1 design.\n" }
    expect run_command("book export").stdout == "{header}Rose,8,old school,flower,60\n"
    expect run_command("book remove Koi") == failure(1, `no design is named "Koi"`)
  })
}

test "a design is only overwritten on request" with scenarios {
  with_store([add_koi, add_koi], () => {
    expect run_command(shrink_koi)
      == failure(1, `a different design is named "koi" (--replace overwrites it)`)
    expect run_command("{shrink_koi} --replace").exit_code == 0
    expect run_command("book export").stdout == "{header}koi,9,japanese,animal/fish,120\n"
  })
}

test "a style or a subject keeps its spelling, and is found in any case" with scenarios {
  dragon = "book add Dragon --size 5 --style Schwarz-Weiß --subject μύθος/δράκος --minutes 45"
  with_store([dragon], () => {
    expect run_command("book export").stdout == "{header}Dragon,5,schwarz-weiß,μύθος/δράκος,45\n"
    expect run_command(
      "book search -n 1 --style SCHWARZ-WEISS --subject ΜΎΘΟΣ/ΓΡΎΠΑΣ,parent@1"
    ).stdout == """
      penalty  name    size  style         subject       minutes  conceded
            1  Dragon     5  schwarz-weiß  μύθος/δράκος       45  subject to μύθος (+1)

      """
  })
}

test "a wrong command line or folder is reported" with scenarios {
  with_store([], () => {
    expect run_command(add_koi.replace("japanese", "a,b@1"))
      == failure(2, "a style or a subject can't have a comma or an @")
    expect run_command(add_koi.replace("12", "0")).exit_code == 2
    expect run_command("nowhere export") == failure(3, "nowhere: no such file or folder")
    expect run_command(". export") == failure(3, ". isn't a store (init makes one)")
    expect run_command("--help").stdout.contains("usage")
  })
}

const sheet = "{header}Moth,7,dotwork,animal/insect,50\nKoi,20,japanese,animal/fish,300\n"

test "an import saves every design or none" with scenarios {
  with_store([add_koi], () => {
    write_file("sheet.csv", sheet)
    expect run_command("book import sheet.csv")
      == failure(1, `a different design is named "Koi" (--replace overwrites it)`)
    expect run_command("book import - --replace", input: "{sheet}Fern,3,dotwork,,20\n")
      == failure(1, "line 4: no part of a style or a subject can be blank")
    expect run_command("book import -", input: [0xff]) == failure(1, "the CSV isn't UTF-8")
    expect run_command("book export").stdout == "{header}Koi,12,japanese,animal/fish,180\n"

    expect run_command("book import sheet.csv --replace").stdout == "Saved 2 designs.\n"
    expect run_command("book export").stdout == sheet
  })
}

const loose_search = "book search --size 8..10,4..12@1 --subject animal/fish/koi,parent@1,any@4"

const word_search = "book search --subject fish,parent@1"

test "a search says what each design concedes" with scenarios {
  with_store([add_koi, add_rose, add_wren], () => {
    expect run_command(loose_search) == CommandResult {
      stdout: """
        penalty  name  size  style       subject      minutes  conceded
              2  Koi     12  japanese    animal/fish      180  size to 4..12 (+1), subject to animal/fish (+1)
              4  Rose     8  old school  flower            60  subject to any (+4)
              5  Wren     5  dotwork     animal/bird       45  size to 4..12 (+1), subject to any (+4)
        Found 3 of 5. No more fit, even with every concession.

        """,
    }

    expect run_command("{loose_search} -n 9223372036854775807").exit_code == 0
    expect run_command("book search --minutes ..50").stdout.contains("45  nothing\n")
    expect run_command("{loose_search} --minutes ..30")
      == CommandResult { stdout: "No design fits, even with every concession.\n" }
  })
}

test "a search stops reading once it has enough" with scenarios {
  with_store([add_koi, add_rose], () => {
    expect run_command("{loose_search} -n 1 --explain").stdout == """
      penalty  read                     already settled  new entries  new pages
            0  size 8..10                             0            1          1
            0  subject animal/fish/koi                0            0          1
            1  size 4..12                             0            1          0
            1  subject animal/fish                    0            1          0

      penalty  name  size  style     subject      minutes  conceded
            2  Koi     12  japanese  animal/fish      180  size to 4..12 (+1), subject to animal/fish (+1)

      """
  })
}

const sample: [u8] = embed "../sample/designs.csv"

test "the README's example" with scenarios {
  carp = "--size 13 --style japanese/irezumi --subject animal/fish/carp --minutes 100"
  query = "-n 4 --minutes ..120 --size 8..10,6..13@1,any@5 --style japanese/irezumi,parent@2,any@6"
  koi = each("koi", "animal/fish/koi")
  with_store([], () => {
    expect run_command("book import -", input: sample).stdout == "Saved 11 designs.\n"
    expect run_command("book add 'Lucky carp' {carp}").exit_code == 0
    table_text = run_command("book search {query} --subject {koi},parent@1,parent@4").stdout
    expect table_text.lines()[1..].map(line => line[..21].trim()).join("; ")
      == "1  Pond pair; 2  Lucky carp; 2  Brush koi; 3  Ink goldfish"
  })
}

test "the README's search for two subjects" with scenarios {
  blade = "--style blackwork --subject object/dagger,plant/flower"
  with_store([], () => {
    expect run_command("book import -", input: sample).exit_code == 0
    expect run_command("book add 'Thorn blade' --size 12 {blade}/rose --minutes 90").exit_code == 0
    expect run_command("book add 'Peony blade' --size 16 {blade}/peony --minutes 200").exit_code
      == 0
    expect run_command("book search -n 2 --subject dagger --subject rose,parent@2").stdout == """
      penalty  name         size  style      subject                           minutes  conceded
            0  Thorn blade    12  blackwork  object/dagger,plant/flower/rose        90  nothing
            2  Peony blade    16  blackwork  object/dagger,plant/flower/peony      200  subject plant/flower/rose to plant/flower (+2)

      """
  })
}

const client_sheet = """
  name,size,style,subject,minutes
  Brush koi,10,japanese/sumi-e,animal/fish/koi,90
  Ink goldfish,9,japanese/sumi-e,animal/fish/goldfish,70
  Dragon gate,20,japanese/traditional,"myth/dragon, animal/fish/carp,Myth/Dragon",280
  Dagger and rose,14,"traditional/american,blackwork","plant/rose,object/dagger",150
  Pond pair,12,japanese/traditional,"animal/fish/goldfish,animal/fish/koi",110
  Coiled dragon,11,japanese/traditional,myth/dragon,240

  """

// Runs a scene on a store in which some designs have several styles or subjects.
fn with_client_book(scene: fn()) {
  with_store([], () => {
    expect run_command("book import -", input: client_sheet)
      == CommandResult { stdout: "Saved 6 designs.\n" }
    scene()
  })
}

test "an export and a rescue show every style and subject, in order" with scenarios {
  with_client_book(() => {
    tidied = client_sheet.replace(" animal/fish/carp,Myth/Dragon", "animal/fish/carp")
    expect run_command(each("book export", rescue)) == CommandResult { stdout: tidied }
    expect run_command("book check").stdout == "The store is sound, and has 6 designs.\n"
  })
}

test "changing the order of a design's subjects takes --replace" with scenarios {
  add = "book add Pair --size 9 --style a --minutes 30 --subject"
  with_store(["{add} b,c", "{add} 'B, c,b'"], () => {
    expect run_command("{add} c,b")
      == failure(1, `a different design is named "Pair" (--replace overwrites it)`)
    expect run_command("{add} c,b, --replace")
      == failure(2, "no part of a style or a subject can be blank")
    expect run_command("{add} c,b --replace").exit_code == 0
    expect run_command("book export").stdout == "{header}Pair,9,a,\"c,b\",30\n"
  })
}

const koi_or_dragon = """
  penalty  name           size  style                 subject                               minutes  conceded
        0  Pond pair        12  japanese/traditional  animal/fish/goldfish,animal/fish/koi      110  nothing
        0  Brush koi        10  japanese/sumi-e       animal/fish/koi                            90  nothing
        1  Dragon gate      20  japanese/traditional  myth/dragon,animal/fish/carp              280  subject to animal/fish (+1)
        1  Ink goldfish      9  japanese/sumi-e       animal/fish/goldfish                       70  subject to animal/fish (+1)
        2  Coiled dragon    11  japanese/traditional  myth/dragon                               240  subject to myth/dragon (+2)
  Found 5 of 6. No more fit, even with every concession.

  """

test "a design is shown once, though each of its subjects is an entry that's read" with scenarios {
  with_client_book(() => {
    reads = """
      penalty  read                     already settled  new entries  new pages
            0  subject animal/fish/koi                0            2          1
            1  subject animal/fish                    2            3          0
            2  subject myth/dragon                    4            2          0

      """

    expect run_command(
      "book search --subject animal/fish/koi,parent@1,myth/dragon@2 -n 6 --explain"
    ) == CommandResult { stdout: "{reads}\n{koi_or_dragon}" }
  })
}

test "subjects and styles list the categories in use, and alter nothing" with scenarios {
  with_client_book(() => {
    before = copy_of_book()
    expect run_command("book subjects") == CommandResult {
      stdout: """
        designs  subject
              4  animal
              4  animal/fish
              1  animal/fish/carp
              2  animal/fish/goldfish
              2  animal/fish/koi
              2  myth
              2  myth/dragon
              1  object
              1  object/dagger
              1  plant
              1  plant/rose

        """,
    }

    expect run_command("book styles") == CommandResult {
      stdout: """
        designs  style
              1  blackwork
              5  japanese
              2  japanese/sumi-e
              3  japanese/traditional
              1  traditional
              1  traditional/american

        """,
    }

    expect copy_of_book() == before
  })
}

test "an empty book has only the header of its categories" with scenarios {
  with_store([], () => {
    expect run_command("book subjects") == CommandResult { stdout: "designs  subject\n" }
    expect run_command("book styles") == CommandResult { stdout: "designs  style\n" }
  })
}

test "a word is searched for as its whole path" with scenarios {
  with_client_book(() => {
    expect run_command("book search --subject Koi,parent@1,dragon@2 -n 6")
      == CommandResult { stdout: koi_or_dragon }
    expect run_command("book search --style sumi-e,/traditional@3 --subject dagger,dragon@1 -n 2")
      == CommandResult {
        stdout: """
          penalty  name             size  style                           subject                   minutes  conceded
                3  Dagger and rose    14  traditional/american,blackwork  plant/rose,object/dagger      150  style to traditional (+3)
          Found 1 of 2. No more fit, even with every concession.

          """,
      }
  })
}

table Typed  | as_word: Str | as_path: Str {
  koi        | "Koi"        | "animal/fish/koi"
  fish       | "fish"       | "animal/fish"
  animal     | "animal"     | "/animal"
  dragon     | "dragon"     | "myth/dragon"
  white      | "WEISS"      | "ink/weiß"
  rose       | "plant/rose" | "plant/rose"
  parent     | "parent"     | "parent"
  everything | "any"        | "any"
}

test "words give just what their paths do, with the same reads and the same mistakes" (
  rungs: List<Typed>,
  count: u8,
) with scenarios {
  var as_words = List<Text>(), as_paths = List<Text>()
  for at, rung in rungs {
    price = if at == 0 { "" } else { "@{at / 2}" }
    as_words.push(rung.as_word + price)
    as_paths.push(rung.as_path + price)
  }

  with_client_book(() => {
    expect run_command(add_koi.replace("animal/fish", "Ink/Weiß/dots")).exit_code == 0
    search = "book search --explain -n {1 + count % 8} --size ..12,any@1 --subject"
    by_words = run_command("{search} '{as_words.join(",")}'")
    by_paths = run_command("{search} '{as_paths.join(",")}'")
    expect by_words.exit_code == by_paths.exit_code and by_words.stdout == by_paths.stdout

    // If two rungs are wrong, the one that's named is the first that can be told without the store.
    expect by_words.stderr.cut_last(':').1 == by_paths.stderr.cut_last(':').1
  })
}

const two_traditionals = """
  flash: the style "traditional" could be any of these:
    japanese/traditional
    /traditional

  """

test "an ambiguous word is refused, even on a rung that wouldn't be reached" with scenarios {
  with_client_book(() => {
    expect run_command("book search --style sumi-e,traditional@3 -n 1")
      == CommandResult { exit_code: 1, stderr: two_traditionals }

    expect run_command(add_koi.replace("animal/fish", "fish")).exit_code == 0
    fish = "flash: the subject \"fish\" could be any of these:\n  animal/fish\n  /fish\n"
    expect run_command("book search --style traditional --subject fish,FISH@1 --explain")
      == CommandResult { exit_code: 1, stderr: two_traditionals + fish }
  })
}

test "a word that no design has is named, and the search goes on" with scenarios {
  with_client_book(() => {
    unknown = "flash: no design has the subject \"kio\"\n"
    expect run_command("book search --subject kio,rose@2 --style blackwork -n 1") == CommandResult {
      stderr: unknown,
      stdout: """
        penalty  name             size  style                           subject                   minutes  conceded
              2  Dagger and rose    14  traditional/american,blackwork  plant/rose,object/dagger      150  subject to plant/rose (+2)

        """,
    }

    expect run_command("book search --subject /kio").stderr == ""
    expect run_command("book search --subject kio,parent@1,parent@2") == CommandResult {
      exit_code: 2,
      stderr: "{unknown}flash: --subject \"parent@2\": the rung before it has no parent\n",
    }
  })
}

const dagger_sheet = """
  name,size,style,subject,minutes
  Dagger and rose,14,traditional/american,"object/dagger,plant/flower/rose",150
  Plain dagger,12,traditional/american,object/dagger,90
  Single rose,8,fine line,plant/flower/rose,45
  Rose and anchor,11,"traditional/neo,blackwork/dotwork","plant/flower/rose,object/anchor",120
  Peony blade,16,"japanese/irezumi,blackwork/dotwork","object/dagger,plant/flower/peony",200
  Lotus skull,10,"blackwork/geometric,japanese/sumi-e","object/skull,plant/flower/lotus",110
  Snake through,20,"traditional/american,blackwork/dotwork","animal/snake,plant/flower/rose,object/dagger",260
  Crane,9,japanese/irezumi,animal/bird/crane,100
  Dock crane,15,blackwork/linework,"object/crane,object/anchor",130

  """

fn with_dagger_book(scene: fn()) {
  with_store([], () => {
    expect run_command("book import -", input: dagger_sheet)
      == CommandResult { stdout: "Saved 9 designs.\n" }
    scene()
  })
}

test "a design has to have both of two fixed subjects" with scenarios {
  with_dagger_book(() => {
    expect run_command("book search --subject dagger --subject rose") == CommandResult {
      stdout: """
        penalty  name             size  style                                   subject                                       minutes  conceded
              0  Snake through      20  traditional/american,blackwork/dotwork  animal/snake,plant/flower/rose,object/dagger      260  nothing
              0  Dagger and rose    14  traditional/american                    object/dagger,plant/flower/rose                   150  nothing
        Found 2 of 5. No more fit, even with every concession.

        """,
    }
  })
}

test "a concession names its ladder if the field has several, in the order typed" with scenarios {
  with_dagger_book(() => {
    expect run_command(
      "book search --subject rose,parent@2 --size ..15,..20@4 --subject dagger,parent@1"
    )
      == CommandResult {
        stdout: """
          penalty  name             size  style                                   subject                                       minutes  conceded
                0  Dagger and rose    14  traditional/american                    object/dagger,plant/flower/rose                   150  nothing
                1  Rose and anchor    11  traditional/neo,blackwork/dotwork       plant/flower/rose,object/anchor                   120  subject object/dagger to object (+1)
                3  Lotus skull        10  blackwork/geometric,japanese/sumi-e     object/skull,plant/flower/lotus                   110  subject plant/flower/rose to plant/flower (+2), subject object/dagger to object (+1)
                4  Snake through      20  traditional/american,blackwork/dotwork  animal/snake,plant/flower/rose,object/dagger      260  size to ..20 (+4)
                6  Peony blade        16  japanese/irezumi,blackwork/dotwork      object/dagger,plant/flower/peony                  200  size to ..20 (+4), subject plant/flower/rose to plant/flower (+2)

          """,
      }

    styles = "--style irezumi,parent@1,traditional@2 --style dotwork,parent@2"
    expect run_command("book search -n 2 --subject dagger,parent@4 {styles}") == CommandResult {
      stdout: """
        penalty  name           size  style                                   subject                                       minutes  conceded
              0  Peony blade      16  japanese/irezumi,blackwork/dotwork      object/dagger,plant/flower/peony                  200  nothing
              2  Snake through    20  traditional/american,blackwork/dotwork  animal/snake,plant/flower/rose,object/dagger      260  style japanese/irezumi to traditional (+2)

        """,
    }

    expect run_command(
      "book search --subject dagger,parent@4 --style sumi-e --style /japanese"
    ).stdout.contains("110  subject to object (+4)\n")
  })
}

test "one subject can meet two ladders, and each of them is paid for" with scenarios {
  with_dagger_book(() => {
    expect run_command("book search --subject flower --subject rose")
      == run_command("book search --subject rose")

    ladder = "--subject /animal,lotus@2"
    expect run_command("book search {ladder} {ladder} --size 10").stdout.lines()[1]
      == "      4  Lotus skull    10  blackwork/geometric,japanese/sumi-e  object/skull,plant/flower/lotus      110  "
        + "subject animal to plant/flower/lotus (+2), subject animal to plant/flower/lotus (+2)"
  })
}

test "an entry that one ladder has read isn't new to another" with scenarios {
  with_dagger_book(() => {
    search = "book search --explain -n 9 --subject rose,parent@1 --subject flower,dagger@2,any@3"
    expect run_command(search).stdout.cut_text("\n\n").0 == """
      penalty  read                       already settled  new entries  new pages
            0  subject plant/flower/rose                0            4          1
            0  subject plant/flower                     0            2          0
            1  subject plant/flower                     4            0          0
            2  subject object/dagger                    6            4          0
            3  subject any                              6            6          0
      """
  })
}

table TypedCondition | option: Str {
  rose               | "--subject rose,parent@2,any@5"
  dagger             | "--subject dagger,parent@1,animal@1"
  flower             | "--subject flower"
  anchor             | "--subject anchor,dagger@0"
  dotwork            | "--style dotwork,parent@2,any@3"
  japanese           | "--style japanese,traditional@4"
}

// Each design that fits, after its penalty.
fn penalties(typed: [TypedCondition]) -> List<Text> {
  result = run_command("book search -n 9 {typed.map(it => it.option).join(" ")} --size ..12,any@1")
  expect result.exit_code == 0
  result.stdout.lines()[1..]
    .map(line => line.trim().split_text("  ").list().first_items(2).join(" "))
}

test "the order of the conditions changes no design's penalty" (
  typed: List<TypedCondition>,
  seed: u64,
) with scenarios {
  var shuffled = copy typed, rng = random.new(seed)
  rng.shuffle(edit shuffled)
  with_dagger_book(() => {
    expect penalties(shuffled).sorted() == penalties(typed).sorted()
  })
}

test "a word is judged the same in any of a field's ladders" with scenarios {
  with_dagger_book(() => {
    expect run_command("book search --subject rose --subject dagger,crane@3") == CommandResult {
      exit_code: 1,
      stderr: "flash: the subject \"crane\" could be any of these:\n  animal/bird/crane\n  object/crane\n",
    }

    unknown = "flash: no design has the subject \"kio\"\n"
    expect run_command("book search --subject kio,rose@1 --subject kio,any@1").stderr == unknown
    expect run_command("book search --subject rose --subject kio,parent@1,parent@2")
      == CommandResult {
        exit_code: 2,
        stderr: "{unknown}flash: --subject \"parent@2\": the rung before it has no parent\n",
      }
  })
}

test "--size, --minutes and the options of add can't be repeated" with scenarios {
  with_store([], () => {
    for (command, option) in [
      ("book search --subject rose --size 8..12 --size 14..16", "--size"),
      ("book search --minutes 30 --minutes 30", "--minutes"),
      ("{add_koi} --size 12", "--size"),
      ("{add_koi} --style dotwork", "--style"),
      ("{add_koi} --subject rose", "--subject"),
      ("{add_koi} --minutes 30", "--minutes"),
      ("{add_koi} --replace --replace", "--replace"),
    ] {
      refused = run_command(command)
      expect refused.exit_code == 2 and refused.stdout.is_empty()
      expect refused.stderr.contains(option) and refused.stderr.contains("given twice")
    }

    named_like_a_flag = "book add --size 1 --style a --subject b --minutes 1 --replace -- --replace"
    expect run_command(named_like_a_flag) == CommandResult { stdout: "Saved 1 design.\n" }
  })
}

// The last version without words wrote these files. It imported the sample, removed the moth, and
// replaced the rose with a dagger in japanese/traditional.
const old_book = embed "../test/old-book/"

test "an existing store works with words, lists and several subjects" with scenarios {
  with_store([], () => {
    for (name, contents) in old_book { write_file("book/{name}", contents) }
    expect run_command("book check").stdout == "The store is sound, and has 10 designs.\n"
    expect run_command("book search --subject koi").stdout.count("animal/fish/koi") == 4
    expect run_command("book search --subject moth,rose@1").stderr.count("no design has") == 2
    expect run_command("book search --style traditional").stderr == two_traditionals
    expect run_command("book styles").stdout == """
      designs  style
            1  fine line
            8  japanese
            5  japanese/irezumi
            2  japanese/sumi-e
            1  japanese/traditional
            1  traditional
            1  traditional/american

      """

    expect run_command(add_koi.replace("animal/fish", "plant/lotus,animal/fish/koi")).exit_code == 0
    expect run_command("book search --subject koi").stdout.count("animal/fish/koi") == 5
    expect run_command("book check").stdout == "The store is sound, and has 11 designs.\n"
  })
}

test "a wrong query is reported before the store is opened, even if it has a word" with scenarios {
  with_store([], () => {
    for options in [
      "",
      "--subject koi,parent",
      "--subject koi,any@1,parent@2",
      "--subject koi,/fish@1,parent@2,parent@3",
      "--subject koi,parent@9223372036854775807 --size 1,2@1",
      "--subject koi --subject rose,parent",
      "--subject koi,parent@9223372036854775807 --subject rose,parent@1",
    ] {
      expect run_command("nowhere search {options}").exit_code == 2
    }
  })
}

test "a wrong query is reported" with scenarios {
  with_store([], () => {
    expect run_command("book search")
      == failure(2, "give at least one of --size, --style, --subject and --minutes")
    expect run_command("book search --size 8,9@2,10@1")
      == failure(2, `--size "10@1": a rung can't cost less than the one before it`)
    expect run_command("book search --size 8 -n 0").exit_code == 2
    expect run_command("book search --size 8 --size 9").exit_code == 2
  })
}

table Sharer | command: Str {
  add        | add_rose
  replace    | "book add koi --size 9 --style dotwork --subject animal --minutes 20 --replace"
  remove     | "book remove Koi"
  init       | "book init"
  export     | "book export"
  rescue     | rescue
  search     | loose_search
  by_word    | word_search
}

test "two commands at once act as if one ran after the other" with scenarios {
  (first, second) = (each(Sharer.all), each(Sharer.all))
  with_store([add_koi], () => {
    check_concurrent(first.command, second.command, reads: ["book export"])
  })
}

test "whatever fails, a change happens completely or not at all" with scenarios {
  command = each(Sharer.add, Sharer.replace, Sharer.remove).command

  // Adding to one design merges its segment away, and adding to two doesn't.
  setup = [add_koi, add_wren]
  with_store(setup[..each(1, 2)], () => {
    // If the disk refuses to remove the merged file, it stays until the next change.
    check_all_or_nothing(command, reads: ["book export"], ignored_files: ["book/1.segment"])
  })
}

test "a design stays gone once a second remove has said that it's gone" with scenarios {
  with_store([add_koi, add_wren], () => {
    _ = simulate(() => run_command("book remove Koi"))
    again = run_command("book remove Koi")
    expect again.exit_code == 0 or again == failure(1, `no design is named "Koi"`)

    power_loss()
    expect run_command("book export").stdout == "{header}Wren,5,dotwork,animal/bird,45\n"
  })
}

test "after an interrupted change, the next one makes the store last, even if it's refused"
    with scenarios {
  set_time_limit(120s)
  interrupted = each(Sharer.add, Sharer.replace, Sharer.remove).command
  next = each(
    interrupted,
    "book init",
    "book remove Nobody",
    add_rose.replace("60", "90"),
    "book import -",
  )
  with_store([add_koi, add_wren], () => {
    _ = simulate(() => run_command(interrupted))
    expect run_command(next, input: sheet).exit_code is 0 | 1

    seen = shown_state()
    power_loss()
    expect shown_state() == seen
  })
}

test "whatever fails during an import, the designs and their indexes agree" with scenarios {
  with_store([add_koi, add_wren], () => {
    check_all_or_nothing(
      "book import - --replace",
      input: sheet,
      reads: ["book export", "book check", loose_search],
      ignored_files: ["book/2.segment"],
    )
  })
}

test "whatever fails during the first init, running it again makes a store that lasts"
    with scenarios {
  folder = each("book", "shop/book")
  here: Path = "."
  path = here.inside(folder) else panic("it's below the working folder")
  scenarios.run(main, autostart: false, () => {
    first = simulate(() => run_command("{folder} init"))
    if first.exit_code != 0 { expect run_command("{folder} init").exit_code == 0 }

    power_loss()
    expect run_command("{folder} export") == CommandResult { stdout: header }
    expect io.list_names(path) == ["manifest"]
  })
}

test "whatever fails during an init of a store that has designs, they're all kept" with scenarios {
  with_three_segments(() => {
    before = shown_state()
    _ = simulate(() => run_command("book init"))
    expect shown_state() == before

    power_loss()
    expect shown_state() == before
    expect run_command("book init").exit_code == 0
    expect shown_state() == before and files_in_book().size == 4
  })
}

// What the commands that only read have to say about the store.
fn shown_state() -> List<CommandResult> {
  ["book export", "book check", whole_search].map(command => run_command(command))
}

const replace_a = "book add a --size 9 --style dotwork --subject animal --minutes 20 --replace"

// Each of these leaves the oldest of three segments alone.
table PartialMerge | command: Str    | names: Str               | files: Str {
  add              | add_rose        | "a c d e f g h i j Rose" | "1.segment 4.segment manifest"
  replace_oldest   | replace_a       | "c d e f g h i j a"      | "1.segment 4.segment manifest"
  remove_middle    | "book remove h" | "a c d e f g i j"        | "1.segment 4.segment manifest"
  remove_newest    | "book remove j" | "a c d e f g h i"        | "1.segment 2.segment manifest"
}

test "whatever fails, a merge of just the newer segments is all or nothing" with scenarios {
  set_time_limit(120s)
  merge = each(PartialMerge.all)
  with_three_segments(() => {
    // The next test says what becomes of the ignored files.
    check_all_or_nothing(
      merge.command,
      reads: ["book export", "book check", whole_search],
      ignored_files: ["book/2.segment", "book/3.segment"],
    )
  })
}

test "whatever fails in a merge, the next change leaves no file that isn't needed" with scenarios {
  merge = each(PartialMerge.all)
  with_three_segments(() => {
    result = simulate(() => run_command(merge.command))

    // A file may only outlast a successful change if that says so.
    if result.exit_code == 0 and not result.stderr.contains("an old file is left") {
      expect files_in_book().join(" ") == merge.files
    }

    expect run_command(add_wren).exit_code == 0
    power_loss()
    names = run_command("book export").stdout.lines()[1..].map(line => line.cut(',').0).join(" ")
    expect names == "{merge.names} Wren"
      or (result.exit_code != 0 and names == "a c d e f g h i j Wren")
    expect run_command("book check").exit_code == 0
    expect files_in_book() == needed_files()
  })
}

test "the next change clears up a half-written segment, even if it saves no segment itself"
    with scenarios {
  with_three_segments(() => {
    _ = simulate(() => run_command(add_rose))
    expect run_command("book remove a").exit_code == 0
    expect files_in_book() == needed_files()
  })
}

fn needed_files() -> List<Text> {
  manifest = manifests.decode(io.read("book/manifest")) else panic("the store is sound")
  manifest.segments.map(it => "{it.number}.segment") + ["manifest"]
}

test "check reports a change to any byte, and no command gives a wrong answer" with scenarios {
  path = each("book/manifest", "book/1.segment")
  with_store([add_koi], () => {
    expect run_command("book check").stdout == "The store is sound, and has 1 design.\n"
    readers = [loose_search, word_search, "book export", "book styles", "book subjects"]
    right_answers = readers.map(command => (command, run_command(command)))
    good = read_file_bytes(path) else panic("the store has this file")
    for at in 0..good.size {
      var bad = copy good
      bad[at] ^= 0x10
      write_file(path, bad)
      reported = run_command("book check")
      expect reported.exit_code == 3 and reported.stderr.starts_with("flash: {path} is damaged: ")
      for (command, right) in right_answers {
        answer = run_command(command)
        expect answer == right or answer == reported
      }
    }
  })
}

// These leave 1.segment with six designs and a removed one, 2.segment with two and 3.segment
// with one. Adding a design then merges the last two segments, and leaves the first alone.
fn with_three_segments(scene: fn()) {
  with_store([], () => {
    for names in ["a b c d e f g", "h i", "j"] {
      rows = names.words().map(name => "{name},{4 + name[0] % 8},dotwork,animal/fish,30\n")
      expect run_command("book import -", input: header + rows.join("")).exit_code == 0
    }

    expect run_command("book remove b").exit_code == 0
    expect files_in_book() == ["1.segment", "2.segment", "3.segment", "manifest"]
    scene()
  })
}

fn files_in_book() -> List<Text> { io.list_names("book") }

const three_segment_files: List<Text> = [
  "book/manifest", "book/1.segment", "book/2.segment", "book/3.segment",
]

const whole_search = "{loose_search} --style any --minutes any -n 20"

test "damage to any of several segments is reported, and gives no wrong answer" with scenarios {
  path = each(three_segment_files)
  with_three_segments(() => {
    expect run_command("book check").stdout == "The store is sound, and has 9 designs.\n"
    right_answers = [whole_search, "book export"].map(command => (command, run_command(command)))
    good = read_file_bytes(path) else panic("the store has this file")
    for at in 0..good.size {
      var flipped = copy good
      flipped[at] ^= u8(1) << (at % 8)
      for bad in [flipped, good[..at].list()] {
        write_file(path, bad)
        expect reports_damage(run_command("book check"), path)
        for (command, right) in right_answers {
          answer = run_command(command)
          expect answer == right or reports_damage(answer, path)
        }
      }
    }
  })
}

test "check reports bytes after the end of a segment, which change no answer" with scenarios {
  path = "book/2.segment"
  with_three_segments(() => {
    right_answers = [whole_search, "book export"].map(command => (command, run_command(command)))
    write_file(path, concat([read_file_bytes(path) else panic("it's there"), "junk"]))
    expect run_command("book check")
      == failure(3, "{path} is damaged: it goes on after its last page")
    for (command, right) in right_answers { expect run_command(command) == right }
  })
}

fn reports_damage(result: CommandResult, path: Str) -> Bool {
  result.exit_code == 3
    and result.stdout.is_empty()
    and result.stderr.starts_with("flash: {path} is damaged: ")
}

test "a merge never passes a damaged design off as sound" with scenarios {
  path = "book/2.segment"
  with_three_segments(() => {
    right = run_command("book export").stdout + "Rose,8,old school,flower,60\n"
    good = three_segment_files.map(file => (file, read_file_bytes(file) else panic("it's there")))
    for at in 0..good[2].1.size {
      for (file, contents) in good { write_file(file, contents) }
      var bad = copy good[2].1
      bad[at] ^= 1
      write_file(path, bad)

      // The merge reads no field's index, so it mends damage to one.
      added = run_command(add_rose)
      if added.exit_code == 0 {
        expect run_command("book export").stdout == right
        expect run_command("book check").exit_code == 0
      } else {
        expect reports_damage(added, path) and read_file_bytes("book/manifest") == good[0].1
      }
    }
  })
}

// A line for each command that the help lists, so that a new one can't be left out.
fn every_command() -> List<Text> {
  listed = run_command("--help").stdout.lines()[2..].filter_map(line => line.words().first())
  listed.filter(name => not name.starts_with("-")).map(name => match name {
    "add" => add_rose
    "remove" => "book remove a"
    "search" => whole_search
    "import" => "book import -"
    else => "book {name}"
  })
}

test "every command reports the loss of any one file" with scenarios {
  path = each(three_segment_files)
  reason = if path == "book/manifest" {
    " is damaged: it's missing"
  } else {
    ": no such file or folder"
  }

  with_three_segments(() => {
    remove_file(path)
    commands_to_try = every_command()
    expect commands_to_try.size >= 9
    for command in commands_to_try {
      expect run_command(command, input: sheet) == failure(3, "{path}{reason}")
    }
  })
}

test "a missing file is reported" with scenarios {
  with_store([add_koi], () => {
    remove_file("book/1.segment")
    expect run_command(add_rose) == failure(3, "book/1.segment: no such file or folder")
  })
}

test "init doesn't call a store ready if it has lost a segment" with scenarios {
  with_store([add_koi], () => {
    remove_file("book/1.segment")
    expect run_command("book init") == failure(3, "book/1.segment: no such file or folder")
  })
}

// Each file in the book's folder, by name.
fn copy_of_book() -> List<(Text, List<u8>)> {
  files_in_book().map(name => (name, io.read("book/{name}")))
}

fn add_named(name: Str) -> Text {
  "book add {name} --size 5 --style dotwork --subject animal --minutes 30"
}

fn sheet_of(names: [Text]) -> Text {
  header + names.map(name => "{name},5,dotwork,animal,30\n").join("")
}

fn old_manifest_failure(newer: [Text]) -> CommandResult {
  files = newer.map(name => "book/{name}").join(", ")
  advice = "Moving them out of the folder takes the store back to the manifest's time."
  failure(3, "the manifest looks older than these files: {files}. {advice}")
}

test "an old manifest is refused until the newer segments are moved out" with scenarios {
  imported = sheet_of(List.filled_by(400, n => "old{n}"))
  with_store([], () => {
    expect run_command("book import -", input: imported).exit_code == 0
    old_manifest = io.read("book/manifest")
    for n in 0..7 { expect run_command(add_named("new{n}")).exit_code == 0 }
    expect run_command("book remove old7").exit_code == 0
    write_file("book/manifest", old_manifest)

    before = copy_of_book()
    newer: List<Text> = ["5.segment", "7.segment", "8.segment"]
    expect run_command("book check") == old_manifest_failure(newer)
    expect run_command(add_rose) == old_manifest_failure(newer)
    expect copy_of_book() == before

    for name in newer { remove_file("book/{name}") }
    expect run_command("book export") == CommandResult { stdout: imported }
    expect run_command(add_rose).exit_code == 0
  })
}

// Expects every command to name just these files, and to leave the whole folder as it is.
fn expect_refusals(newer: [Text]) {
  before = copy_of_book()
  for command in every_command() + [rescue] {
    expect run_command(command, input: sheet) == old_manifest_failure(newer)
    expect copy_of_book() == before
  }
}

type Name = a | b | c | d | e | f
type Step = save(Name) | remove(Name)
type Steps = List<Step> where it.size <= 12

// Returns how many segment files the steps saved, including those that were merged away again.
fn take_steps(steps: Steps) -> Int {
  var saved = 0
  for step in steps {
    before = files_in_book()
    match step {
      :save(name) => { expect run_command(add_named(name.name)).exit_code == 0 }
      :remove(name) => { expect run_command("book remove {name}").exit_code is 0 | 1 }
    }

    saved += files_in_book().count(name => not before.has(name))
  }

  saved
}

test "whenever a backup was made, putting it back is refused just if it leaves newer segments" (
  earlier: Steps,
  later: Steps,
  restores_all: Bool,
) with scenarios {
  with_store([], () => {
    // A change that was interrupted at the time of the backup could have saved one more segment.
    could_be_left = take_steps(earlier) + 1
    (backup, shown) = (copy_of_book(), shown_state())
    saved_since = take_steps(later)
    for (name, contents) in backup {
      if restores_all or name == "manifest" { write_file("book/{name}", contents) }
    }

    newer = List
      .filled_by(saved_since, n => "{could_be_left + 1 + n}.segment")
      .filter(name => files_in_book().has(name))
    if not newer.is_empty() { expect_refusals(newer) }

    for name in newer { remove_file("book/{name}") }
    if backup.all(((name, _)) => files_in_book().has(name)) {
      expect shown_state() == shown
      expect run_command(add_rose).exit_code == 0
    }
  })
}

test "a segment that's too new is reported first, whatever it holds and however it's numbered"
    with scenarios {
  number = each("5", "005", "10", "9223372036854775808", "18446744073709551616")
  with_three_segments(() => {
    write_file("book/{number}.segment", each("", "newer"))
    expect_refusals(["{number}.segment"])
    write_file("book/1.segment", "oops")
    remove_file("book/2.segment")
    expect_refusals(["{number}.segment"])
  })
}

test "a segment that a crash could have left, or another kind of file, isn't refused"
    with scenarios {
  with_three_segments(() => {
    shown = shown_state()
    for name in ["4.segment", "04.segment", ".segment", "x9.segment", "9.segment.bak", "9"] {
      write_file("book/{name}", "junk")
    }

    expect shown_state() == shown
    expect run_command("book remove a").exit_code == 0
    expect files_in_book().join(" ")
      == ".segment 1.segment 2.segment 3.segment 9 9.segment.bak manifest x9.segment"
  })
}

test "what two interrupted changes and a power cut leave still opens" with scenarios {
  with_store([add_koi], () => {
    simulate(() => {
      _ = run_command(add_rose)
      _ = run_command(add_wren)
    })

    power_loss()
    expect run_command("book check").exit_code == 0
  })
}

test "a rescue leaves out a replaced design, even if its new version is lost" with scenarios {
  pond = "Pond pair,12,japanese/irezumi,animal/fish/koi,110\n"
  brush = "Brush koi,10,japanese/sumi-e,animal/fish/koi,90\n"
  swallow = "Sailor swallow,7,traditional/american,animal/bird/swallow,50\n"
  new_brush = "--size 11 --style japanese/sumi-e --subject animal/fish/koi --minutes 95"
  with_store([], () => {
    expect run_command("book import -", input: header + pond + brush + swallow)
      == CommandResult { stdout: "Saved 3 designs.\n" }
    expect run_command("book add 'Brush koi' {new_brush} --replace")
      == CommandResult { stdout: "Saved 1 design.\n" }
    expect run_command(rescue) == CommandResult {
      stdout: "{header}{pond}{swallow}Brush koi,11,japanese/sumi-e,animal/fish/koi,95\n",
    }

    write_file("book/2.segment", "oops")
    expect run_command(rescue) == CommandResult {
      ..failure(3, "book/2.segment lost 1 design: it's cut short"),
      stdout: header + pond + swallow,
    }

    expect run_command("book export") == failure(3, "book/2.segment is damaged: it's cut short")

    write_file("book/9.segment", "newer")
    expect run_command("book remove 'Pond pair'") == old_manifest_failure(["9.segment"])
    expect run_command(rescue) == old_manifest_failure(["9.segment"])
    expect io.read_text("book/9.segment") == "newer"
  })
}

test "a rescue names each file that lost designs, and alters none" with scenarios {
  with_three_segments(() => {
    remove_file("book/1.segment")
    write_file("book/3.segment", "")
    write_file("book/4.segment", "left by a crash")
    before = copy_of_book()
    rescued = run_command(rescue)
    expect rescued == CommandResult {
      exit_code: 3,
      stdout: "{header}h,4,dotwork,animal/fish,30\ni,5,dotwork,animal/fish,30\n",
      stderr: """
        flash: book/1.segment lost 6 designs: no such file or folder
        flash: book/3.segment lost 1 design: it's cut short
        flash: 7 designs were lost in all

        """,
    }

    expect copy_of_book() == before
    expect run_command("new init").exit_code == 0
    expect run_command("new import -", input: rescued.stdout).exit_code == 0
    expect run_command("new export").stdout == rescued.stdout
  })
}

test "damage to an index, which an export doesn't read, costs a rescue nothing" with scenarios {
  path = "book/2.segment"
  with_three_segments(() => {
    whole = run_command("book export")
    others = whole.stdout.lines().filter(line => line[..2] != "h," and line[..2] != "i,")
    good = read_file_bytes(path) else panic("the store has this file")
    for at in 0..good.size {
      var flipped = copy good
      flipped[at] ^= 1
      for bad in [flipped, good[..at].list()] {
        write_file(path, bad)
        rescued = run_command(rescue)
        if run_command("book export") == whole {
          expect rescued == whole
        } else {
          expect rescued.exit_code == 3 and rescued.stdout.lines() == others
          expect rescued.stderr.starts_with("flash: {path} lost 2 designs: ")
        }
      }
    }
  })
}

test "without a manifest, a rescue fails as an export does" with scenarios {
  with_three_segments(() => {
    write_file("book/manifest", "oops")
    expect run_command(rescue) == failure(3, "book/manifest is damaged: it isn't a valid manifest")
    remove_file("book/manifest")
    expect run_command(rescue) == failure(3, "book/manifest is damaged: it's missing")
  })
}

test "a reader that goes away ends the tool with 141" with scenarios {
  with_store([], () => {
    process = start_command("book export")
    process.close_output()
    expect process.wait_for_exit(1m) == 141
  })
}
