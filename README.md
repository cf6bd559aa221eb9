# Liquid nitrogen fill line

A Modbus TCP server that simulates a biobank's sample vessels, which share one nitrogen pipe.
