// Dividing the table with --by.
import server/scenarios { run_command }
import ../main { expect_table, refusal, twenty_days, two_months, with_tool }

test "a deal counts for its owner at each stage, by the age compared" with scenarios {
  log = """
    deal,date,stage,amount,owner
    acme,2026-01-05,Lead,1000,Sam
    acme,2026-01-08,Demo,,Ann
    acme,2026-01-15,Won,,Ann
    bolt,2026-01-06,Lead,2000,Sam
    bolt,2026-01-09,Demo,,Bob
    bolt,2026-01-20,Won,,Finance
    core,2026-02-02,Lead,1000,Sam
    core,2026-02-04,Lost,0,Archive
    dune,2026-02-03,Lead,3000,Sam
    dune,2026-02-05,Demo,,Bob
    dune,2026-02-10,Lost,,Bob
    echo,2026-02-04,Lead,500,Sam
    echo,2026-02-06,Demo,,Bob
    echo,2026-02-24,Demo,,Ann
    echo,2026-02-25,Demo,,Cy
    echo,2026-03-02,Lost,,Cy
    """
  figures = """
    Most expected revenue was lost at Demo → Won.
    Each deal is shown as it stood 20 days after it was opened. The log runs to 31 Mar 2026.

    Jan 2026: 2 deals
    Stage  In  Late  Jumped  Fell back  Advanced  Lost  Waiting  Skipped  Conversion
    Lead    2     0       0          0         2     0        0        0        100%
    Demo    2     0       0          0         2     0        0        0        100%
    Won     2     0       0          0

    Feb 2026: 3 deals
    Stage  In  Late  Jumped  Fell back  Advanced  Lost  Waiting  Skipped  Conversion
    Lead    3     0       0          0         2     1        0        0         67%
    Demo    2     0       0          0         0     1        1        0          0%
    Won     0     0       0          0

    Expected revenue lost
    Step         Chance of winning  Jan 2026  Feb 2026
    Lead → Demo              40.0%        $0      $400
    Demo → Won               50.0%        $0    $1,500

    Lead → Demo, by owner (Jan 2026 / Feb 2026)
    Group     In  Advanced   Lost  Waiting  Conversion  Expected loss
    Sam    2 / 3     2 / 2  0 / 1    0 / 0  100% / 67%      $0 / $400

    Demo → Won, by owner (Jan 2026 / Feb 2026)
    Group     In  Advanced   Lost  Waiting  Conversion  Expected loss
    Bob    1 / 1     1 / 0  0 / 1    0 / 0   100% / 0%    $0 / $1,500
    Ann    1 / 1     1 / 0  0 / 0    0 / 1    100% / –        $0 / $0
    """
  expect_table("--stages Lead,Demo --by owner {twenty_days}", log, figures)
}

test "groups match in any case, and go by lost amount when no chance is known" with scenarios {
  log = """
    deal,date,stage,amount, SOURCE
    a,2026-01-05,Lead,1000, Web 
    a,2026-01-07,Demo,,
    a,2026-01-09,Proposal,,
    b,2026-01-06,Lead,800,
    b,2026-01-08,Demo,,event
    b,2026-01-09,Lost,,
    c,2026-02-02,Lead,300,WEB
    c,2026-02-03,Lost,,
    d,2026-02-03,Lead,300,Event
    d,2026-02-04,Lost,,
    e,2026-02-04,Lead,100,
    f,2026-02-05,Demo,,Partner
    f,2026-02-06,Lost,,
    g,2026-02-06,Demo,50,web
    g,2026-02-07,Lost,,
    h,2026-02-27,Lead,900,Radio
    """
  figures = """
    Too few wins or amounts to put a value on the losses.
    Each deal is shown as it stood 20 days after it was opened. The log runs to 10 Mar 2026.

    Jan 2026: 2 deals
    Stage     In  Late  Jumped  Fell back  Advanced  Lost  Waiting  Skipped  Conversion
    Lead       2     0       0          0         2     0        0        0        100%
    Demo       2     0       0          0         1     1        0        0         50%
    Proposal   1     0       0          0         0     0        1        0           –
    Contract   0     0       0          0         0     0        0        0           –
    Won        0     0       0          0

    Feb 2026: 5 deals, 1 lost with no amount
    Too young to compare: 1 more opened after 18 Feb 2026, 1 still open
    Stage     In  Late  Jumped  Fell back  Advanced  Lost  Waiting  Skipped  Conversion
    Lead       3     0       0          0         0     2        1        0          0%
    Demo       2     2       0          0         0     2        0        0          0%
    Proposal   0     0       0          0         0     0        0        0           –
    Contract   0     0       0          0         0     0        0        0           –
    Won        0     0       0          0

    Expected revenue lost
    Step                 Chance of winning  Jan 2026  Feb 2026
    Lead → Demo                          –         –         –
    Demo → Proposal                      –         –         –
    Proposal → Contract                  –         –         –
    Contract → Won                       –         –         –

    Lead → Demo, by Source (Jan 2026 / Feb 2026)
    Group      In  Advanced   Lost  Waiting  Conversion  Expected loss
    event   0 / 1     0 / 0  0 / 1    0 / 0      – / 0%          – / –
    Web     1 / 1     1 / 0  0 / 1    0 / 0   100% / 0%          – / –
    (none)  1 / 1     1 / 0  0 / 0    0 / 1    100% / –          – / –

    Demo → Proposal, by Source (Jan 2026 / Feb 2026)
    Group       In  Advanced   Lost  Waiting  Conversion  Expected loss
    Web      1 / 1     1 / 0  0 / 1    0 / 0   100% / 0%          – / –
    event    1 / 0     0 / 0  1 / 0    0 / 0      0% / –          – / –
    Partner  0 / 1     0 / 0  0 / 1    0 / 0      – / 0%          – / –

    Proposal → Contract, by Source (Jan 2026 / Feb 2026)
    Group     In  Advanced   Lost  Waiting  Conversion  Expected loss
    Web    1 / 0     0 / 0  0 / 0    1 / 0       – / –          – / –
    """
  expect_table(
    "--stages Lead,Demo,Proposal,Contract --by Source {two_months} --as-of 2026-03-10",
    log,
    figures,
  )
}

test "a blank owner is the one before it in time, and a deal's last visit counts" with scenarios {
  log = """
    deal,date,stage,amount,owner
    dune,2026-02-12,Lost,,Cy
    core,2026-02-11,Won,,
    core,2026-02-10,Proposal,,
    dune,2026-02-09,Demo,,Cy
    core,2026-02-08,Demo,,Bob
    dune,2026-02-06,Proposal,1200,
    core,2026-02-06,Lost,,
    core,2026-02-04,Demo,,Ann
    dune,2026-02-03,Lead,900,Ann
    core,2026-02-02,Lead,400,
    acme,2026-01-12,Lead,,Bob
    acme,2026-01-09,Demo,,
    acme,2026-01-05,Lead,700,Ann
    """
  figures = """
    Most expected revenue was lost at Proposal → Won.
    Each deal is shown as it stood 20 days after it was opened. The log runs to 31 Mar 2026.

    Jan 2026: 1 deal, 1 slipped back
    Stage     In  Late  Jumped  Fell back  Advanced  Lost  Waiting  Skipped  Conversion
    Lead       1     0       0          0         1     0        0        0        100%
    Demo       1     0       0          0         0     0        1        0           –
    Proposal   0     0       0          0         0     0        0        0           –
    Won        0     0       0          0

    Feb 2026: 2 deals, 1 slipped back, 1 reopened
    Stage     In  Late  Jumped  Fell back  Advanced  Lost  Waiting  Skipped  Conversion
    Lead       2     0       0          0         2     0        0        0        100%
    Demo       2     0       0          1         2     0        0        0        100%
    Proposal   2     0       1          0         1     1        0        0         50%
    Won        1     0       0          0

    Expected revenue lost
    Step             Chance of winning  Jan 2026  Feb 2026
    Lead → Demo                  50.0%        £0        £0
    Demo → Proposal              50.0%        £0        £0
    Proposal → Won               50.0%        £0      £600

    Lead → Demo, by owner (Jan 2026 / Feb 2026)
    Group      In  Advanced   Lost  Waiting  Conversion  Expected loss
    (none)  0 / 1     0 / 1  0 / 0    0 / 0    – / 100%        £0 / £0
    Ann     0 / 1     0 / 1  0 / 0    0 / 0    – / 100%        £0 / £0
    Bob     1 / 0     1 / 0  0 / 0    0 / 0    100% / –        £0 / £0

    Demo → Proposal, by owner (Jan 2026 / Feb 2026)
    Group     In  Advanced   Lost  Waiting  Conversion  Expected loss
    Ann    1 / 0     0 / 0  0 / 0    1 / 0       – / –        £0 / £0
    Bob    0 / 1     0 / 1  0 / 0    0 / 0    – / 100%        £0 / £0
    Cy     0 / 1     0 / 1  0 / 0    0 / 0    – / 100%        £0 / £0

    Proposal → Won, by owner (Jan 2026 / Feb 2026)
    Group     In  Advanced   Lost  Waiting  Conversion  Expected loss
    Ann    0 / 1     0 / 0  0 / 1    0 / 0      – / 0%      £0 / £600
    Bob    0 / 1     0 / 1  0 / 0    0 / 0    – / 100%        £0 / £0
    """
  expect_table("--stages Lead,Demo,Proposal --currency £ --by owner {twenty_days}", log, figures)
}

test "--by only adds blocks to the table, each with a line for its heading and for each group"
    with scenarios {
  log = "deal,date,stage,amount,\"a\tb\"\nx,2026-01-05,\"Le\nad\",,\"An\nn\""
  with_tool(() => {
    var sections = run_command("- --table --by 'a\tb'", input: log).stdout
      .split_text("\n\n")
      .map(part => "{part}")
    block = sections.remove(4).lines().map(line => "{line}")
    expect block.size == 3 and block[0].starts_with("Le\u{fffd}ad → Won, by a\u{fffd}b (")
    expect sections.join("\n\n") == run_command("- --table", input: log).stdout
  })
}

test "a column for --by that's missing, or there twice, is refused by name" with scenarios {
  twice = "deal,date,stage,amount,owner, OWNER\na,2026-01-05,Lead,,Ann,Bob"
  form = each("", "--table", "--deals")
  with_tool(() => {
    expect run_command("log.csv --by region {form}")
      == refusal(1, "the header has no column named region")
    expect run_command("- --by Owner {form}", input: twice)
      == refusal(1, "line 1: the header has more than one column named Owner")
    expect run_command("- --by Date {form}", input: twice.replace("owner", "date"))
      == refusal(1, "line 1: the header has more than one column named Date")
    expect run_command("- --by deal {form}", input: twice).exit_code == 0
  })
}
