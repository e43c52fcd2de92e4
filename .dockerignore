*
!out/
