// What `spell` shows.
import server/scenarios { CommandResult, run_command, write_file }
import ../main { refusal, with_files }

test "spell shows how each word splits" with scenarios {
  with_files(() => {
    write_file("words", "\u{feff}nanga\r\nnan|ga\r\nmi\r\nmax\r\n")
    expect run_command("spell letters words").stdout
      == "nanga: n a ng a  or  n a n g a\nmi: m i\nmax: (no letter matches at x, U+0078)\n"
  })
}

test "spell shows a dead end, each way to split a word, and punctuation that's in a letter"
    with scenarios {
  with_files(() => {
    write_file("letters", "a a: m mb bw n g ng\n")
    write_file("words", "ambwa\nam|bwa-ma\nman|ga\nmanga\n")
    write_file("story", "Ma: (mama), manga!\n")
    stdout = """
      ambwa: (no letter matches at w, U+0077)
      ambwa-ma: a m bw a m a
      manga: m a n g a  or  m a ng a
      Ma:: m a:
      mama: m a m a

      """
    expect run_command("spell letters words story") == CommandResult { stdout }
  })
}

test "spell lists the stories' words too" with scenarios {
  with_files(() => {
    write_file("words", "an|gi")
    write_file("story", "Angi, mi.")
    expect run_command("spell letters words story").stdout == "angi: a n g i\nmi: m i\n"
    write_file("words", "mi 9223372036854775807")
    expect run_command("spell letters words story")
      == refusal(1, "words: the counts are too large to add up")
  })
}
