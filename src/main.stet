import cli

// Spreads a survey's sky tiles over disks, behind a stable tree of links.
data Options {}

Options is cli.Cli

fn main() -> u8 {
  _ = cli.read<Options>("skyspread") catch e { return cli.report(e) }
  0
}
