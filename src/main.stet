// netassert RULES CONFIG... [--defaults FILE]
//
// Reads the files, runs each rule and prints the report. No other module reads or prints.
import cli
import io
import system
import ./config
import ./defaults { Defaults }
import ./interpreter
import ./network { Network }
import ./outcome { Verdict }
import ./parser
import ./report { Report }
import ./source { Mistake }
import ./syntax { Rule }

// Checks switch configurations against rules. Exits with 0 if no rule fails, with 1 if one does,
// and with 2 if a file can't be read or has a mistake.
data Options {
  rules: cli.File,      // the rules to check
  configs: Files,       // a configuration for each device, which is named after its file
  defaults: cli.File?,  // the settings that apply where a configuration says nothing
}

type Files = List<cli.File> where it.size > 0

Options is cli.Cli {
  rules as "RULES", configs as "CONFIG", defaults as "-d --defaults FILE"
}

// Stops the run before any rule is checked.
data BadInput { message: Text }

fn load<T: Owned>(file: cli.File, parse: fn(Str) -> T fails Mistake) -> T {
  contents = io.read(file.path()) catch e { fail BadInput { message: "{e.unquoted()}" } }
  parse(source.decode(contents)) catch Mistake { position, message } {
    fail BadInput { message: "{file.text()}:{position.line}:{position.column}: {message}" }
  }
}

fn load_network(options: Options) -> Network {
  var loaded = Network(match options.defaults {
    some(file) => load(file, text => defaults.parse(file.text(), text))
    none => Defaults.empty()
  })

  for file in options.configs {
    parsed = load(file, text => config.parse(file.text(), text))
    loaded.add(parsed) catch clash {
      fail BadInput {
        message: "{clash.first_file} and {file.text()} both name the device {clash.name}",
      }
    }
  }

  loaded
}

fn check_files(options: Options) -> u8 {
  (rules_text, rules) = load(options.rules, text => (copy text, parser.parse(text)))
  devices = load_network(options)
  check_rules(rules, devices, Report(options.rules.text(), rules_text, devices))
}

fn check_rules(rules: [Rule], devices: Network, writer: Report) -> u8 {
  // The exit code is 0 just when no rule has a failure.
  claim if succeeds {
    (result == 0) == every rule in rules { interpreter.run(rule, devices).failures.is_empty() }
  }

  // Each rule's report is printed whole.
  claim if succeeds {
    io.printed() is some(out) and every rule in rules {
      out.contains(writer.rule(rule, interpreter.run(rule, devices)))
    }
  }

  var verdicts = List<Verdict>()
  io.with_stdout(print => {
    for rule in rules {
      ran = interpreter.run(rule, devices)
      verdicts.push(ran.verdict())
      print(writer.rule(rule, ran))
    }

    print(writer.summary(verdicts))
  })

  outcome.exit_code(verdicts)
}

fn main() -> u8 {
  // Apart from --help, the only way to exit with 0 is to check all the rules that were parsed.
  claim result != 0 or check_rules returned 0 or cli.read<Options> failed _
  claim if check_rules returned 0 { result == 0 }
  claim before check_rules(rules, _, _) {
    any parser.parse(_) returned parsed { parsed == rules }
  }

  options = cli.read<Options>("netassert", reject_repeats: true) catch e { return cli.report(e) }
  check_files(options) catch e {
    match e {
      BadInput(bad) => io.report(2, "netassert: {system.unquoted_line(bad.message)}")
      io.Error(reason) => io.report(3, "netassert: the report is incomplete: {reason}")
    }
  }
}
