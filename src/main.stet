// tunnelsheet exits with 1 for a mistake in the readings, with 2 for a wrong option or a file that
// can't be read, and with 3 if output was lost.
import cli
import io
import system { unquoted_line }
import ./options { Options }
import ./readings
import ./report
import ./survey { Survey }

fn main() -> u8 {
  options = cli.read<Options>("tunnelsheet") catch e { return cli.report(e) }
  tunnel = options.tunnel() catch e { return cli.report(e) }
  text = io.read_text(options.readings.path()) catch e { return stop(2, "{e}") }
  measured = readings.parse(text, tunnel) catch e {
    return stop(1, "{options.readings.text()}: {e}")
  }

  survey = Survey(tunnel, measured, options.spread, options.min_family)
  io.with_stdout(add => add(report.write(survey))) catch e {
    return stop(3, "the list is incomplete: {e}")
  }

  0
}

fn stop(exit_code: u8, message: Str) -> u8 {
  io.report(exit_code, "tunnelsheet: {unquoted_line(message)}")
}
