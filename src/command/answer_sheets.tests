// Tests --answers.
import server/scenarios { CommandResult, run_command }
import ../main { house, with_tool }

test "answers are printed without the punctuation around them" with scenarios {
  source = """
    quechua: "P'unchaw-pi=chu?" ni-n.
    gloss: day-LOC=Q say-3
    translation: "In the daytime?" — she says.
    """
  with_tool(() => {
    expect run_command("--hide translation,quechua --answers", input: source) == CommandResult {
      stdout: "(1) [1] P'unchaw [2] pi [3] chu [4] ni [5] n [6] In [7] the [8] daytime [9] she [10] says\n",
    }
  })
}

test "ʼ is left out of an answer, but is a letter in an abbreviation" with scenarios {
  source = """
    quechua: wayna-kuna-q
    gloss: boy-PLʼ-GEN
    translation: the boysʼ
    links: wayna > boys
    """
  with_tool(() => {
    expect run_command("--hide gloss,translation --answers", input: source) == CommandResult {
      stdout: "(1) [1] boy [2] PL [3] GEN [4] the [5] boys\n",
      stderr: "<stdin>:1: warning: PLʼ isn't defined, so add \"abbreviation: PLʼ = MEANING\"\n",
    }
  })
}

test "an answer has both brackets of a pair, or neither" with scenarios {
  source = """
    quechua: wasi-man ri-n
    gloss: house-ALL go-3(SG)
    translation: "(S)he goes (to) (the big) house[s]." ((s)he)
    """
  with_tool(() => {
    expect run_command("--hide gloss,translation --answers", input: source) == CommandResult {
      stdout: "(1) [1] house [2] ALL [3] go [4] 3(SG) [5] (S)he [6] goes [7] to [8] the [9] big"
        + " [10] house[s] [11] (s)he\n",
    }
  })
}

test "only a sentence that has a blank gets a line of answers" with scenarios {
  source = """
    quechua: waranqa wasi-kuna
    gloss: 1,000 house-PL
    translation: a thousand houses

    quechua: pay puñu-n
    gloss: 3 sleep-3
    translation: she sleeps

    quechua: wasi-y-pi puñu-nku
    gloss: house-1.POSS-LOC sleep-3PL
    translation: they sleep in my house
    """
  with_tool(() => {
    expect run_command("--hide gloss --only PL,1 --answers", input: source)
      == CommandResult { stdout: "(1) [1] PL\n(3) [1] 1.POSS [2] 3PL\n" }
  })
}

test "a drill's answers include the linked words" with scenarios {
  source = """
    quechua: Wasi-n-ku-pi puñu-nku.
    gloss: house-3.POSS-PL-LOC sleep-3PL
    translation: They sleep in their house.
    links: wasi > house; n ku > their; pi > in; puñu > sleep; nku > they
    """
  with_tool(() => {
    expect run_command("--hide quechua,translation --only POSS,PL --answers", input: source)
      == CommandResult { stdout: "(1) [1] n [2] ku [3] nku [4] They [5] their\n" }
  })
}

test "answers come with the usual warnings, whatever the page's width" with scenarios {
  with_tool(() => {
    source = "quechua: wasi-pi\ngloss: house-INE\ntranslation: {"W".repeat(60)}\n"
    expect run_command("--hide gloss --answers --width 300", input: source) == CommandResult {
      stdout: "(1) [1] house [2] INE\n",
      stderr: "<stdin>:1: warning: INE isn't defined, so add \"abbreviation: INE = MEANING\"\n",
    }
  })
}
