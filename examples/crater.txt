# A gentle slope with a crater, a boulder and a gap in the survey. Millimeters, in 500 mm cells.
  -8    9   18   53   57   75   79   92  107  120  147  167  194  189  220  234  226  247  271  287  296  308  339  335  371  363  383  396  435  449  435  476  485  505  503  535  533  546  560  579  594  620  642  653
  15   27   42   58   56   62  102  109  115  141  147  166  172  185  202  225  233  242  285  299  311  327  345  347  371  369  375  419  414  438  457  478  474  507  519  526  531  553  568  589  594  613  629  635
  -8    9   23   56   70   61   77   91  119  141  144  167  182  200  210  232  235  244  276  276  287  313  344  336  365  380  389  398  410  431  448  473  483  490  515  527  531  568  565  573  611  601  637  637
  -7   24   33   49   72   67   78  103  146  148  172  187  177  184  206  232  227  268  285  300  294  323  336  360  355  360  385  399  415  450  439  474  485  493  522  540  552  559  576  596  587  609  634  636
  13   14   24   34   53   73  103  161  195  240  268  260  261  222  218  216  236  265  280  281  294  318  318  344  351  373  404  396  408  421  436  451  488  485  514  951  529  559  556  587  600  618  622  640
 -14    3   41   46   54   93  146  225  210   99   57  121  278  308  268  220  232  253  269  277  305  328  328  356  351  375  381  391  406  428  443  457  481  486  519  517  538  567  563  574  595  601  643  659
  -5   18   18   48   60  131  218  120  -97 -199 -224 -174  -34  191  325  263  230  253  261  299  312  318  343  360  374  365  385  399  426  435  460  478  485  490  521  523  541  546  575  595  606  625  623  640
  14   12   45   45   59  172  182 -102 -296 -386 -421 -376 -244  -14  313  299  261  270  263  291  312  301  342  335  367  380  389  408  420  443  447  479  477  486  520  510  531  569  560  570  604  628  623  633
  -3   25   39   56   80  198   46 -239 -421 -483 -500 -475 -357 -145  178  330  274  269  272  294  310  315  344  346  359  360  377  391  427  439  438  465  482  507  503  529  549  544  556  581  587  624  643  646
  13    0   24   57   84  201   -7 -292 -427 -528 -551 -503 -391 -179  120  337  260  265  270  297  315  312  318  332  348  389  394  415  433  431  451  463  478  507  517  534  539  542  575  598  615  606  635  639
  14   26   30   44   71  195   56 -251 -411 -484 -525 -476 -340 -162  169  335  275  251  263  287  313  300  337  335  345  380  384  393  422  423  450  475  487  499  510  526  527  556  562  583  612  609  626  637
   9    5   42   50   57  166  175 -113 -287 -397 -410 -348 -227  -28  319  324  255  249  284  297  301  325  329  349  364  374  387  394  413  444  454  461  486  490  499  523  527  559  559  591  610  619  620  639
  13   30   26   36   66  126  201  121  -98 -198 -247 -194  -45  210  339  279  233  250  275  281  295  305  324  358  345  379  375  406  435  444  461  452  490  491  520  536  555  543  560  575  603  615  636  648
  15    2   39   59   75   72  138  225  219  105   79  137  271  314  278  245  246  249  282  299  307  312  343  349  352  388  390  412  412  429  446  457  488  490  512  530  541  554  583  595  597  616  627  656
  -5    9   29   43   63   61   92  136  218  247  264  282  267  240  230  222  237  270  267  289  285  304  331  332  359  390  395  419  416  439  460  459  494  482  519  518  540  547  575  599  600  628  634  654
 -13    4   44   37   47   69   79  123  118  148  175  198  195  204  214  227  247  270  272  278  285  316  322  335  369  363  381  391  435  430  437  453  473  481  523  530  534  559  583  590  607  605  638  634
   5   13   45   34   73   82   98   92  122  132  158  151  188  208  212  214  241  253  259  276  312  309  330  346  347  372  380  395  432  448  443  466  477  497  516  519  552  552    ?    ?  597  601  628  630
  -7   28   36   30   54   90  100   94  107  125  138  177  184  206  195  217  232  257  255  285  314  322  332  335  373  386  389  413  427  447  464  471  494  502  507  520  552  545  581  586  603  606  618  645
   4   28   44   41   54   89   95  116  133  133  154  173  166  206  215  216  233  258  282  295  306  318  324  355  373  375  395  416  415  445  461  452  493  487  523  520  553  543  576  592  586  619  625  646
   0   30   26   59   47   65   97   91  120  136  152  176  184  202  202  211  231  261  257  280  310  319  344  334  367  369  378  406  433  446  461  466  491  480  497  537  532  559  563  589  615  600  643  653
