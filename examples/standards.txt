1.782 1.818 0.851 0.874 0.838
1.084 1.116 0.412 0.398 0.425
0.592 0.608 0.731 0.756 0.742
0.334 0.346 1.304 1.271 1.322
0.049 0.051 1.655 0.045 0.047
