// The command `grade`, which reads the sheets and prints the report.
import io
import ./exercise_file
import ./report { Report }
import ./sheet { BadSheet }
import ./sheet_file

// Returns the exit code.
pub fn run(path: Path, files: [Path]) -> u8 {
  claim never uses files except [files.read]

  var report = Report.new(exercise_file.read(path))
  for position, file in files {
    report.add(sheet_file.read(file), position) catch e {
      report.leave_out(position, match e {
        io.Error(error) => "escena: left out {error}"
        BadSheet(error) => "escena: left out {file.display()}: {error.reason}"
      })
    }
  }

  var exit_code: u8 = 0
  for complaint in report.left_out(files) { exit_code = io.report(1, complaint) }
  for line in report.lines() { Console.print(line) }
  exit_code
}
