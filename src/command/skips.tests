// Which stages a deal counts as having skipped.
import server/scenarios
import ../main { expect_table, twenty_days }

test "a deal that falls back into a stage hasn't skipped it" with scenarios {
  log = """
    deal,date,stage,amount
    acme,2026-02-02,Lead,1000
    acme,2026-02-05,Proposal,
    acme,2026-02-09,Demo,
    """
  figures = """
    No stage lost a deal in Feb 2026.
    Each deal is shown as it stood 20 days after it was opened. The log runs to 31 Mar 2026.

    Jan 2026: 0 deals
    Stage     In  Late  Jumped  Fell back  Advanced  Lost  Waiting  Skipped  Conversion
    Lead       0     0       0          0         0     0        0        0           –
    Demo       0     0       0          0         0     0        0        0           –
    Proposal   0     0       0          0         0     0        0        0           –
    Won        0     0       0          0

    Feb 2026: 1 deal, 1 slipped back
    Stage     In  Late  Jumped  Fell back  Advanced  Lost  Waiting  Skipped  Conversion
    Lead       1     0       0          0         1     0        0        0        100%
    Demo       1     0       0          1         1     0        0        0        100%
    Proposal   1     0       1          0         0     0        1        0           –
    Won        0     0       0          0

    Expected revenue lost
    Step             Chance of winning  Jan 2026  Feb 2026
    Lead → Demo                      –         –         –
    Demo → Proposal                  –         –         –
    Proposal → Won                   –         –         –
    """
  expect_table("--stages Lead,Demo,Proposal {twenty_days}", log, figures)
}

test "falling back clears the skip at that stage alone" with scenarios {
  log = """
    deal,date,stage,amount
    acme,2026-01-05,Lead,1000
    acme,2026-01-07,Proposal,
    acme,2026-01-09,Demo,
    bolt,2026-02-02,Lead,2000
    bolt,2026-02-04,Proposal,
    bolt,2026-02-06,Qualified,
    """
  figures = """
    No stage lost a deal in Feb 2026.
    Each deal is shown as it stood 20 days after it was opened. The log runs to 31 Mar 2026.

    Jan 2026: 1 deal, 1 slipped back
    Stage      In  Late  Jumped  Fell back  Advanced  Lost  Waiting  Skipped  Conversion
    Lead        1     0       0          0         1     0        0        0        100%
    Qualified   0     0       0          0         0     0        0        1           –
    Demo        1     0       0          1         1     0        0        0        100%
    Proposal    1     0       1          0         0     0        1        0           –
    Won         0     0       0          0

    Feb 2026: 1 deal, 1 slipped back
    Stage      In  Late  Jumped  Fell back  Advanced  Lost  Waiting  Skipped  Conversion
    Lead        1     0       0          0         1     0        0        0        100%
    Qualified   1     0       0          1         1     0        0        0        100%
    Demo        0     0       0          0         0     0        0        1           –
    Proposal    1     0       1          0         0     0        1        0           –
    Won         0     0       0          0

    Expected revenue lost
    Step              Chance of winning  Jan 2026  Feb 2026
    Lead → Qualified                  –         –         –
    Qualified → Demo                  –         –         –
    Demo → Proposal                   –         –         –
    Proposal → Won                    –         –         –
    """
  expect_table("--stages Lead,Qualified,Demo,Proposal {twenty_days}", log, figures)
}

test "a skip stands if the deal only fell back after the age compared" with scenarios {
  log = """
    deal,date,stage,amount
    acme,2026-01-05,Lead,1000
    acme,2026-01-07,Proposal,
    acme,2026-01-26,Demo,
    bolt,2026-02-02,Lead,2000
    bolt,2026-02-04,Proposal,
    bolt,2026-02-22,Demo,
    """
  figures = """
    No stage lost a deal in Feb 2026.
    Each deal is shown as it stood 20 days after it was opened. The log runs to 31 Mar 2026.

    Jan 2026: 1 deal
    Stage     In  Late  Jumped  Fell back  Advanced  Lost  Waiting  Skipped  Conversion
    Lead       1     0       0          0         1     0        0        0        100%
    Demo       0     0       0          0         0     0        0        1           –
    Proposal   1     0       1          0         0     0        1        0           –
    Won        0     0       0          0

    Feb 2026: 1 deal, 1 slipped back
    Stage     In  Late  Jumped  Fell back  Advanced  Lost  Waiting  Skipped  Conversion
    Lead       1     0       0          0         1     0        0        0        100%
    Demo       1     0       0          1         1     0        0        0        100%
    Proposal   1     0       1          0         0     0        1        0           –
    Won        0     0       0          0

    Expected revenue lost
    Step             Chance of winning  Jan 2026  Feb 2026
    Lead → Demo                      –         –         –
    Demo → Proposal                  –         –         –
    Proposal → Won                   –         –         –
    """
  expect_table("--stages Lead,Demo,Proposal {twenty_days}", log, figures)
}

test "a skip is cleared once, and a late entry has none to clear" with scenarios {
  log = """
    deal,date,stage,amount
    acme,2026-02-02,Lead,1000
    acme,2026-02-03,Proposal,
    acme,2026-02-04,Demo,
    acme,2026-02-05,Proposal,
    acme,2026-02-06,Demo,
    acme,2026-02-07,Proposal,
    acme,2026-02-10,Won,
    bolt,2026-02-02,Lead,2000
    bolt,2026-02-04,Proposal,
    bolt,2026-02-08,Lost,
    core,2026-02-03,Proposal,500
    core,2026-02-05,Demo,
    """
  figures = """
    Most expected revenue was lost at Proposal → Won.
    Each deal is shown as it stood 20 days after it was opened. The log runs to 31 Mar 2026.

    Jan 2026: 0 deals
    Stage     In  Late  Jumped  Fell back  Advanced  Lost  Waiting  Skipped  Conversion
    Lead       0     0       0          0         0     0        0        0           –
    Demo       0     0       0          0         0     0        0        0           –
    Proposal   0     0       0          0         0     0        0        0           –
    Won        0     0       0          0

    Feb 2026: 3 deals, 2 slipped back
    Stage     In  Late  Jumped  Fell back  Advanced  Lost  Waiting  Skipped  Conversion
    Lead       2     0       0          0         2     0        0        0        100%
    Demo       2     0       0          2         2     0        0        1        100%
    Proposal   3     1       2          0         1     1        1        0         50%
    Won        1     0       0          0

    Expected revenue lost
    Step             Chance of winning  Jan 2026  Feb 2026
    Lead → Demo                  50.0%        $0        $0
    Demo → Proposal                  –         –         –
    Proposal → Won               50.0%        $0    $1,000
    """
  expect_table("--stages Lead,Demo,Proposal {twenty_days}", log, figures)
}

test "a reopened deal has skipped only the stages that it never came to" with scenarios {
  log = """
    deal,date,stage,amount
    acme,2026-01-05,Lead,1000
    acme,2026-01-06,Won,
    acme,2026-01-08,Qualified,
    acme,2026-01-12,Won,
    bolt,2026-02-02,Lead,4000
    bolt,2026-02-03,Demo,
    bolt,2026-02-05,Lost,
    bolt,2026-02-09,Qualified,
    bolt,2026-02-12,Lost,
    core,2026-02-04,Lead,3000
    core,2026-02-06,Demo,
    core,2026-02-08,Proposal,
    core,2026-02-11,Won,
    """
  figures = """
    Most expected revenue was lost at Demo → Proposal.
    Each deal is shown as it stood 20 days after it was opened. The log runs to 31 Mar 2026.

    Jan 2026: 1 deal, 1 reopened
    Stage      In  Late  Jumped  Fell back  Advanced  Lost  Waiting  Skipped  Conversion
    Lead        1     0       0          0         1     0        0        0        100%
    Qualified   1     0       0          0         1     0        0        0        100%
    Demo        0     0       0          0         0     0        0        1           –
    Proposal    0     0       0          0         0     0        0        1           –
    Won         1     0       1          0

    Feb 2026: 2 deals, 1 slipped back, 1 reopened
    Stage      In  Late  Jumped  Fell back  Advanced  Lost  Waiting  Skipped  Conversion
    Lead        2     0       0          0         2     0        0        0        100%
    Qualified   1     0       0          1         1     0        0        1        100%
    Demo        2     0       2          0         1     1        0        0         50%
    Proposal    1     0       0          0         1     0        0        0        100%
    Won         1     0       0          0

    Expected revenue lost
    Step              Chance of winning  Jan 2026  Feb 2026
    Lead → Qualified              66.7%        $0        $0
    Qualified → Demo             100.0%        $0        $0
    Demo → Proposal               50.0%        $0    $2,000
    Proposal → Won               100.0%        $0        $0
    """
  expect_table("--stages Lead,Qualified,Demo,Proposal {twenty_days}", log, figures)
}
