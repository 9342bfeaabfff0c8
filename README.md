# Weighing Related Climate Models

An HTTP service that gathers modeling centers' sealed projections and combines them, rewarding skill
on withheld observations and discounting models that are near copies.
