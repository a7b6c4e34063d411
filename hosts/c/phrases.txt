Your hearing aid
is ready
serial number
the repair costs
it ships on
call us on
your
days
