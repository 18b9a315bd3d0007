// What the command makes of controls and repeats, with the tolerance and the noise.
import server/scenarios { run_command }
import ../main { with_files }

test "a wider tolerance lets repeats that are further apart agree" with scenarios {
  labels = "a,a,blank\n"
  values = "1.0,0.7,0.04\n"
  printed = """
    well,reading,kind,sample,dilution,planned
    A1,1.0,sample,a,,a
    A2,0.7,sample,a,,a
    A3,0.04,blank,,,blank

    """
  with_files(labels, values, () => {
    outcome = run_command("plan readings --tolerance 35")
    expect outcome.exit_code == 0 and outcome.stdout == printed
    expect outcome.stderr.contains("Every check passes")
  })
}

test "--all lists every failed check" with scenarios {
  labels = "a,a\nb,b\nc,c\nd,d\ne,e\nf,f\ng,g\nh,h\ni,i\nj,j\nk,k\nl,l\n"
  values = """
    4,7
    12,21
    36,63
    108,189
    324,567
    972,1701
    2916,5103
    8748,15309
    26244,45927
    78732,137781
    236196,413343
    708588,1240029

    """
  printed = """
    well,reading,kind,sample,dilution,planned
    A1,4,sample,a,,a
    A2,7,sample,a,,a
    B1,12,sample,b,,b
    B2,21,sample,b,,b
    C1,36,sample,c,,c
    C2,63,sample,c,,c
    D1,108,sample,d,,d
    D2,189,sample,d,,d
    E1,324,sample,e,,e
    E2,567,sample,e,,e
    F1,972,sample,f,,f
    F2,1701,sample,f,,f
    G1,2916,sample,g,,g
    G2,5103,sample,g,,g
    H1,8748,sample,h,,h
    H2,15309,sample,h,,h
    I1,26244,sample,i,,i
    I2,45927,sample,i,,i
    J1,78732,sample,j,,j
    J2,137781,sample,j,,j
    K1,236196,sample,k,,k
    K2,413343,sample,k,,k
    L1,708588,sample,l,,l
    L2,1240029,sample,l,,l

    """
  with_files(labels, values, () => {
    outcome = run_command("plan readings --noise 0 --all")
    expect outcome.exit_code == 1 and outcome.stdout == printed
    expect outcome.stderr.contains("L1 (l) reads 708588")
  })
}
