// Listing the deals with --deals.
import server/scenarios { CommandResult, read_file, run_command, write_file }
import ../main { refusal, two_months, with_tool, worked_log }

test "the list has every deal, as it was compared and as it is now" with scenarios {
  log = """
    deal,date,stage,amount
    old,2025-12-20,Lead,100
    old,2026-01-04,Closed Won,
    acme,2026-01-05,Lead,1000
    acme,2026-01-09,Demo,1200.5
    acme,2026-01-20,Won,
    acme,2026-02-01,Won,9999
    bolt,2026-01-05,Lead,2000
    bolt,2026-01-07,Proposal,
    bolt,2026-01-12,Demo,
    bolt,2026-02-20,Demo,2500
    Zed,2026-01-05,Lost,
    core,2026-02-02,Lead,300
    core,2026-02-05,Closed - Lost,0
    core,2026-03-01,Lead,
    dune,2026-02-18,Demo,
    dune,2026-03-11,Won,800
    echo,2026-02-19,Lead,700
    echo,2026-02-21,Lost,
    next,2026-03-11,Lead,50
    """
  list = """
    deal,opened,period,outcome,stage,amount,now,since
    old,2025-12-20,,outside,,,Won,2026-01-04
    Zed,2026-01-05,earlier,lost,,,Lost,2026-01-05
    acme,2026-01-05,earlier,won,Demo,1200.50,Won,2026-01-20
    bolt,2026-01-05,earlier,waiting,Proposal,2000.00,Demo,2026-01-12
    core,2026-02-02,later,lost,Lead,300.00,Lead,2026-03-01
    dune,2026-02-18,later,waiting,Demo,,Demo,2026-02-18
    echo,2026-02-19,later,too young,,,Lost,2026-02-21
    next,2026-03-11,,outside,,,,

    """
  command = "- --stages Lead,Demo,Proposal {two_months} --as-of 2026-03-10 --deals"
  with_tool(() => {
    expect run_command(command, input: log) == CommandResult { stdout: list }
    expect run_command("{command} -o out", input: log) == CommandResult {}
    expect read_file("out") == list
  })
}

test "the list gives each deal's group at its furthest stage" with scenarios {
  log = """
    deal;date;stage;amount;owner
    Acme, Inc.;2026-01-05;Lead;1000;Sam
    Acme, Inc.;2026-01-08;Demo;;Lee, Ann
    Acme, Inc.;2026-01-10;Lead;;Sam
    Acme, Inc.;2026-01-12;Lost;;Archive
    bolt;2026-02-02;Lead;0;
    bolt;2026-02-23;Demo;900;Sam
    core;2026-02-03;Lost;50;Sam
    "the ""big"" one";2026-02-04;Demo;75000;SAM
    "the ""big"" one";2026-02-10;Won;;Finance
    echo;2026-02-25;Lead;10;Sam
    """
  list = """
    deal,opened,period,outcome,stage,amount,now,since,group
    "Acme, Inc.",2026-01-05,earlier,lost,Demo,1000.00,Lost,2026-01-12,"Lee, Ann"
    bolt,2026-02-02,later,waiting,Lead,0.00,Demo,2026-02-23,(none)
    core,2026-02-03,later,lost,,50.00,Lost,2026-02-03,
    "the ""big"" one",2026-02-04,later,won,Demo,75000.00,Won,2026-02-10,Sam
    echo,2026-02-25,later,too young,,,Lead,2026-02-25,

    """
  command = "- --stages Lead,Demo {two_months} --as-of 2026-03-10 --deals --by owner"
  with_tool(() => {
    expect run_command(command, input: log) == CommandResult { stdout: list }
  })
}

test "a deal's opening day and its period go by UTC" with scenarios {
  log = """
    deal,date,stage,amount
    cove,2026-04-20,Disqualified,0
    cove,2026-04-20,Demo,1e+05
    cove,2026-03-31T17:00:00-08:00,Lead,900
    acme,2026-01-09,Won,
    acme,2026-01-09,Demo,
    acme,2026-01-05 14:30,Lead,1200.5
    """
  list = """
    deal,opened,period,outcome,stage,amount,now,since
    acme,2026-01-05,earlier,won,Demo,1200.50,Won,2026-01-09
    cove,2026-04-01,later,lost,Demo,100000.00,Lost,2026-04-20
    """
  quarters = "--earlier 2026-Q1 --later 2026-Q2 --age 30 --as-of 2026-06-30"
  with_tool(() => {
    expect run_command("- {quarters} --lost Disqualified --deals", input: log)
      == CommandResult { stdout: "{list}\n" }
  })
}

test "a list that's refused leaves the files alone" with scenarios {
  with_tool(() => {
    write_file("out", "old")
    both = run_command("log.csv --deals --table -o out")
    expect (both.exit_code, both.stdout) == (2, "")
    expect both.stderr.contains("--deals can't be used with --table")
    expect run_command("log.csv --deals -o log.csv") == refusal(2, "--out would overwrite the log")
    expect run_command("log.csv --deals --as-of 2025-12-31 -o out")
      == refusal(2, "no deal in the log fits those dates and that age")
    expect read_file("out") == "old" and read_file("log.csv") == worked_log
  })
}
