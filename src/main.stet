// tunnelsheet exits with 1 for a mistake in the readings, with 2 for a wrong option or a file that
// can't be read, and with 3 if output was lost.
import cli
import io
import system { unquoted_line }
import ./atlas { Atlas }
import ./layout
import ./options { Options }
import ./output
import ./readings
import ./report
import ./survey { Survey }

fn main() -> u8 {
  // A mistake in the options or the readings leaves the old sheets alone.
  claim never uses files except [io.read_text, output.replace_sheets]
  claim before output.replace_sheets(_, _, _) { readings.parse returned _ }
  claim if result is 1 | 2 { output.replace_sheets never called }

  // Lost output is never passed off as a success.
  claim if output.replace_sheets failed { result == 3 }
  claim if result == 0 {
    after readings.parse(_, _, _) returned _ { output.replace_sheets returned _ }
  }

  options = cli.read<Options>("tunnelsheet") catch e { return cli.report(e) }
  tunnel = options.tunnel() catch e { return cli.report(e) }
  text = io.read_text(options.readings.path()) catch e { return stop(2, "{e}") }
  measured = readings.parse(text, tunnel, options.persistence else :endless) catch e {
    return stop(1, "{options.readings.text()}: {e}")
  }

  survey = Survey(tunnel, measured.readings, options.spread, options.min_family)
  scale = options.scale else layout.fitting_scale(tunnel.section)
  atlas = Atlas(survey, options.drawn(survey.readings, scale), scale)
  output.replace_sheets(options.out.path(), atlas, options.title) catch e {
    return stop(3, "the sheets are incomplete: {e}")
  }

  columns = report.Columns {
    fault: measured.has_fault_column,
    lengths: measured.has_length_columns or options.persistence is not none,
  }

  io.with_stdout(add => add(report.write(atlas, columns))) catch e {
    return stop(3, "the list is incomplete: {e}")
  }

  saved = atlas.sheets.size.with_noun("sheet", "sheets")
  io.print_error("Saved {saved} at 1:{scale} in {options.out.text()}")
  0
}

fn stop(exit_code: u8, message: Str) -> u8 {
  io.report(exit_code, "tunnelsheet: {unquoted_line(message)}")
}
