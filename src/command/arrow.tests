// Which step the headline names, when a stage's chance is unknown.
import server/scenarios
import ../main { expect_table, twenty_days }

test "no step is named if a loss that can't be valued may be the largest" with scenarios {
  log = """
    deal,date,stage,amount
    acme,2026-02-01,Lead,500000
    acme,2026-02-03,Lost,
    bolt,2026-02-01,Lead,100
    bolt,2026-02-02,Demo,
    core,2026-02-01,Proposal,6
    core,2026-02-02,Lost,
    dune,2026-02-01,Proposal,6
    dune,2026-02-02,Won,
    """
  figures = """
    Too few wins or amounts to put a value on the losses.
    Each deal is shown as it stood 20 days after it was opened. The log runs to 31 Mar 2026.

    Jan 2026: 0 deals
    Stage     In  Late  Jumped  Fell back  Advanced  Lost  Waiting  Skipped  Conversion
    Lead       0     0       0          0         0     0        0        0           –
    Demo       0     0       0          0         0     0        0        0           –
    Proposal   0     0       0          0         0     0        0        0           –
    Won        0     0       0          0

    Feb 2026: 4 deals
    Stage     In  Late  Jumped  Fell back  Advanced  Lost  Waiting  Skipped  Conversion
    Lead       2     0       0          0         1     1        0        0         50%
    Demo       1     0       0          0         0     0        1        0           –
    Proposal   2     2       0          0         1     1        0        0         50%
    Won        1     0       0          0

    Expected revenue lost
    Step             Chance of winning  Jan 2026  Feb 2026
    Lead → Demo                      –         –         –
    Demo → Proposal                  –         –         –
    Proposal → Won               50.0%        $0        $3
    """
  expect_table("--stages Lead,Demo,Proposal {twenty_days}", log, figures)
}

test "the step is named if such a loss is no larger, or was in the earlier period" with scenarios {
  log = """
    deal,date,stage,amount
    acme,2026-02-01,Lead,3
    acme,2026-02-03,Lost,
    bolt,2026-02-01,Lead,100
    bolt,2026-02-02,Demo,
    core,2026-02-01,Proposal,6
    core,2026-02-02,Lost,
    dune,2026-02-01,Proposal,6
    dune,2026-02-02,Won,
    echo,2026-01-05,Lead,500000
    echo,2026-01-06,Lost,
    """
  figures = """
    Most expected revenue was lost at Proposal → Won.
    Each deal is shown as it stood 20 days after it was opened. The log runs to 31 Mar 2026.

    Jan 2026: 1 deal
    Stage     In  Late  Jumped  Fell back  Advanced  Lost  Waiting  Skipped  Conversion
    Lead       1     0       0          0         0     1        0        0          0%
    Demo       0     0       0          0         0     0        0        0           –
    Proposal   0     0       0          0         0     0        0        0           –
    Won        0     0       0          0

    Feb 2026: 4 deals
    Stage     In  Late  Jumped  Fell back  Advanced  Lost  Waiting  Skipped  Conversion
    Lead       2     0       0          0         1     1        0        0         50%
    Demo       1     0       0          0         0     0        1        0           –
    Proposal   2     2       0          0         1     1        0        0         50%
    Won        1     0       0          0

    Expected revenue lost
    Step             Chance of winning  Jan 2026  Feb 2026
    Lead → Demo                      –         –         –
    Demo → Proposal                  –         –         –
    Proposal → Won               50.0%        $0        $3
    """
  expect_table("--stages Lead,Demo,Proposal {twenty_days}", log, figures)
}
