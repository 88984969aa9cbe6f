// Damaged files are reported, and left as they are.
import server/scenarios { read_file_bytes, run_command, write_file }
import ../envelope
import ../main { refuse, succeed, with_tool }

type Harm = emptied | cut_short | added_to | changed | malformed

fn Harm.done_to(self, file: [u8]) -> List<u8> {
  match self {
    :emptied => []
    :cut_short => copy file[..file.size - 1]
    :added_to => concat([file, "\n"])
    :changed => concat([file[..file.size - 1], "x"])
    :malformed => envelope.seal(file)
  }
}

test "a bad schema, a missing record and a damaged one are told apart" with scenarios {
  with_tool(() => {
    write_file("bad", "version 1\n1 waist length ft")
    refuse("save bad ada", 2, "bad:2: a unit is mm, cm or in")
    refuse("save v9 ada", 2, "v9: no such file or folder")
    refuse("show v1 ada", 4, "ada: no such file or folder")
    write_file("ada", "")
    refuse("show v1 ada", 3, "ada is damaged: it doesn't begin as a fitting record does")
    write_file("ada", envelope.seal("nonsense"))
    refuse("show v1 ada", 3, "ada is damaged: its entries are malformed")
  })
}

test "a save that finds a damaged record says so" with scenarios {
  with_tool(() => {
    write_file("ada", "FIT1")
    refuse("save v1 ada waist=80", 3, "ada is damaged: it has been cut short or added to")
  })
}

test "every command reports every kind of damage, and leaves the file as it is" with scenarios {
  harm = each(Harm.all)
  with_tool(() => {
    succeed("save v1 ada waist=80")
    succeed("save v1 bo")
    damaged = harm.done_to(read_file_bytes("ada") else panic("it was just saved"))
    write_file("ada", damaged)
    commands = [
      "show v1 ada",
      "show v1 ada --step 1",
      "history v1 ada",
      "restore v1 ada 1",
      "edit v1 ada waist=81",
      "save v1 ada waist=80",
      "copy ada workshop",
      "copy bo ada",
      "copy ada ada",
      "copy ada workshop --replace",
      "copy bo ada --replace",
    ]
    for command in commands {
      result = run_command(command)
      expect result.exit_code == 3 and result.stdout == ""
      expect result.stderr.starts_with("fitting: ada is damaged: ")
      expect read_file_bytes("ada") == damaged
    }
  })
}

test "a damaged file is named just as it was typed" with scenarios {
  command = each("show v1 ././ada", "copy ././ada cy", "copy bo ././ada")
  with_tool(() => {
    succeed("save v1 bo")
    write_file("ada", "FIT1")
    refuse(command, 3, "././ada is damaged: it has been cut short or added to")
  })
}
